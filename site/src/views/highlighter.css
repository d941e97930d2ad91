.wording {
  --quotation-size: 1.3rem;
  user-select: none;
}

.highlighter .wording { padding: 1.2rem 1.4rem; border-radius: var(--radius) var(--radius) 0 0; }

/* The margins keep a word that the keys reach clear of the header and the tray. */
.word { cursor: pointer; scroll-margin-block: 8rem 14rem; }
.word:hover { background: color-mix(in srgb, currentColor 12%, transparent); }
.selected, .word.selected { background: var(--foreground); color: var(--background); }

/* The tray stays in reach under a long statement. */
.tray {
  position: sticky;
  bottom: 0;
  display: grid;
  gap: 0.5rem;
  padding: 0.5rem 1.1rem 0.9rem;
  border: 1px solid var(--border);
  border-block-start: none;
  border-radius: 0 0 var(--radius) var(--radius);
  background: var(--wash);
}

.tray .row { --gap: 0.3rem; min-width: 0; min-height: 2.4rem; }
.pens { display: grid; grid-template-columns: repeat(auto-fill, minmax(max(6.2rem, 100% / 8), 1fr)); }
#selected { flex: 1 1 12rem; min-width: 0; color: var(--muted-foreground); }

q {
  display: block;
  overflow: hidden;
  color: var(--foreground);
  font: 600 1.1rem var(--font-heading);
  text-overflow: ellipsis;
  white-space: nowrap;
}

@media (width <= 52rem) {
  .wording { --quotation-size: 1.1rem; }
  .tray { position: static; }
  #selected { flex-basis: 100%; }
}
