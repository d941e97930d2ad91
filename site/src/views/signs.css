.sign {
  display: inline-flex;
  flex: none;
  align-items: center;
  justify-content: center;
  gap: 0.15rem;
  min-width: 3.9rem;
  padding: 0.1rem 0.3rem;
  border: 1.5px solid transparent;
  border-radius: 0.3rem;
  font: 600 0.72rem/1.35 var(--font-sans);
}

.sign :global(svg) { width: 0.75rem; height: 0.75rem; }
.sign-oil :global(svg) { fill: currentColor; }
.sign-contains { background: var(--recipe); color: var(--paper); }
.sign-may_contain { border: 1.5px dashed; color: var(--recipe); }
.sign-oil { border-radius: 1rem; background: var(--oil); color: var(--paper); }
.sign-may_oil { border: 1.5px dashed; border-radius: 1rem; color: var(--oil); }
.sign-clear { color: var(--clear); font-weight: 400; }

.sign-unknown {
  --stripe: color-mix(in srgb, var(--unread) 18%, transparent);
  background: repeating-linear-gradient(135deg, var(--stripe) 0 3px, transparent 3px 6px);
  color: var(--unread);
}

.signs { display: inline-flex; flex-wrap: wrap; gap: 0.2rem; vertical-align: middle; }
.signs .sign-clear { min-width: 0; border-color: var(--border); }

.legend {
  display: grid;
  gap: 0.5rem 2.5rem;
  justify-content: start;
  padding: 0;
  color: var(--muted-foreground);
  font-size: 0.82rem;
}

.legend li { display: flex; align-items: center; gap: 0.6rem; }

@media (width > 60rem) {
  .legend { grid-auto-flow: column; grid-template-rows: auto auto; }
}

.allergen-name {
  padding-inline: 0.2em;
  background: linear-gradient(transparent 45%, var(--highlight) 45% 95%, transparent 95%);
}

.badge { flex: none; font-family: var(--font-sans); letter-spacing: 0; }
