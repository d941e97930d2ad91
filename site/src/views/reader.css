.reader { display: grid; flex: 1; grid-template-columns: minmax(0, 1fr); gap: 1rem; min-width: 0; }
.reader > :global(*) { margin-block: 0; }
h2 { display: flex; align-items: center; gap: 0.7rem; font: 600 1.5rem var(--font-heading); overflow-wrap: anywhere; }
hgroup { flex: 1 1 16rem; }
h3 { margin-block-end: 0.4rem; font: 600 0.95rem var(--font-sans); }

.sign-off { padding: 0.6rem 0.6rem 0.6rem 1.1rem; border-radius: var(--radius); background: var(--wash); }

.lists {
  display: grid;
  grid-template-columns: repeat(auto-fit, minmax(min(21rem, 100%), 1fr));
  gap: 1.5rem 3rem;
  margin-block-start: 0.5rem;
}

section { outline: none; }
ul { margin: 0 0 0.5rem; padding: 0; }
li { display: flex; align-items: center; gap: 0.3rem; margin: 0; padding-block: 0.35rem; }
li button { flex: none; }

/* A suggestion's buttons go under its phrase, which would have no room beside them on a phone. */
.suggestions li { display: grid; padding-block: 0.5rem; }
.answers { display: flex; flex-wrap: wrap; align-items: center; gap: 0.3rem; }
.answers span { font-size: 0.8rem; }
.instead { border: 1px solid var(--border); }

.phrase { flex: 1; padding-inline-start: 0.7rem; border-inline-start: 5px solid var(--highlight); }
q { font: 1.05rem var(--font-heading); overflow-wrap: anywhere; }
small { display: block; color: var(--muted-foreground); }
b { color: var(--pen); font-weight: 600; }
