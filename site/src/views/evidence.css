.evidence { width: min(44rem, 100vw); max-width: none; }
header { flex-wrap: nowrap; align-items: start; }
h2 { font: 600 1.7rem var(--font-heading); overflow-wrap: anywhere; }
h3 { font: 600 0.95rem var(--font-sans); }
section { display: grid; gap: 0.55rem; }
section, .evidence > p { margin-block: 1.75rem 0; }
section > :global(*) { margin-block: 0; }
button.link { justify-self: start; }

.route {
  display: flex;
  flex-wrap: wrap;
  gap: 0.2rem 0.45rem;
  margin: 0;
  padding: 0.1rem 0 0.1rem 0.7rem;
  border-inline-start: 3px solid var(--way);
  font-size: 0.82rem;
}

.by-recipe { --way: var(--recipe); }
.by-oil { --way: var(--oil); }
.route li { display: flex; align-items: center; gap: 0.3rem; margin: 0; }
.route li + li::before { content: "→"; margin-inline-end: 0.15rem; color: var(--way); }
.route :global(svg) { color: var(--way); }
