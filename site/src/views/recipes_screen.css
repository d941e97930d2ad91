.groups {
  display: grid;
  grid-template-columns: repeat(auto-fit, minmax(min(18rem, 100%), 1fr));
  align-items: start;
  gap: 2.25rem;
}

.group { --way: var(--recipe); display: grid; gap: 0.7rem; outline: none; }
.group-fryer { --way: var(--oil); }
.group > * { min-width: 0; margin-block: 0; }

h2 { display: flex; align-items: center; gap: 0.5rem; font: 600 1.3rem var(--font-heading); }
h2 :global(svg) { color: var(--way); }
h3 { flex: 1; overflow-wrap: anywhere; }

.item {
  padding: 0.45rem 0.7rem 0.7rem;
  border: 1px solid var(--border);
  border-radius: var(--radius);
  background: var(--paper);
}

.item > .row { --gap: 0; flex-wrap: nowrap; margin-block-end: 0.3rem; }
.item .badge { flex: none; margin-inline: 0.4rem; }
.still-made { margin-block: 0.45rem 0; color: var(--unread); font-size: 0.8rem; overflow-wrap: anywhere; }
