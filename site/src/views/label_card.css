.pack {
  display: grid;
  gap: 0.6rem 2.5rem;
  margin-block-end: 0.7rem;
  padding: 0.8rem 1rem;
  border: 1px solid var(--border);
  border-radius: var(--radius);
  background: var(--paper);
  overflow-wrap: anywhere;
  scroll-margin-block: 4.5rem;
}

.pack-undeclared { border-inline-start: 4px solid var(--recipe); padding-inline-start: calc(1rem - 3px); }

@media (width > 52rem) {
  .pack { grid-template-columns: minmax(0, 2fr) minmax(0, 3fr); grid-template-rows: auto 1fr; }
  .details { grid-area: 1 / 2 / 3; }
  .tools { grid-area: 2 / 1; align-self: start; }
}

.about, .details { display: grid; align-content: start; gap: 0.5rem; min-width: 0; }
.pack > *, .about > :global(*), .details > :global(*) { margin: 0; }
.details:empty { display: none; }
h2 { margin: 0; font: 600 1.2rem var(--font-heading); }
h3 { margin: 0; color: var(--unread); font: 600 0.85rem var(--font-sans); }
ul, li { margin: 0; }
ul { display: flex; flex-wrap: wrap; gap: 0.1rem 1.2rem; padding: 0; list-style: none; }
b { font-weight: 600; }

.difference {
  display: grid;
  grid-template-columns: 1fr auto;
  align-items: center;
  gap: 0.15rem 0.7rem;
  width: 100%;
  padding: 0.4rem 0.6rem;
  border-radius: 0.4rem;
  background: var(--wash);
  text-align: start;
}

.difference:hover { box-shadow: 0 0 0 1px var(--input); }
.difference > :global(svg) { grid-area: 1 / 2 / 3; color: var(--muted-foreground); }
.needs { color: var(--muted-foreground); font-size: 0.85rem; }
.difference .row { flex-wrap: wrap; row-gap: 0.15rem; }

@media print {
  .pack { break-inside: avoid; }
  .tools, .difference > :global(svg) { display: none; }
}

/* With hundreds of products, laying out the cards that are out of view would take seconds. */
@media screen {
  .pack { content-visibility: auto; contain-intrinsic-block-size: auto 10rem; }
}
