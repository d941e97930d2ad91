.labels-link { position: relative; }

.label-count {
  padding-inline: 0.4rem;
  border-radius: 1rem;
  background: var(--recipe);
  color: var(--paper);
  font: 600 0.72rem/1.5 var(--font-sans);
  white-space: nowrap;
}

@media (width <= 64rem) {
  .label-count span { display: none; }
}

/* On a tablet the bar has no room for five links with icons. */
@media (48rem < width <= 64rem) {
  nav a :global(svg) { display: none; }
}

/* On a phone the link is an icon above its word, and the count sits on that icon's corner. */
@media (width <= 48rem) {
  .label-count { position: absolute; inset-block-start: 0.15rem; inset-inline-start: calc(50% + 0.3rem); }
}
