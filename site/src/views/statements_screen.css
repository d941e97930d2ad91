.shelf { display: flex; align-items: start; gap: 1.25rem 2.5rem; }
.empty { flex: 1; }
nav { display: grid; flex: 0 0 17rem; gap: 0.6rem; min-width: 0; }
ul { max-height: 68vh; margin: 0; padding: 2px; overflow: auto; list-style: none; }
li { margin: 0; }

a {
  display: flex;
  align-items: center;
  justify-content: space-between;
  gap: 0.75rem;
  padding: 0.4rem 0.7rem;
  border-radius: var(--radius);
  color: inherit;
  overflow-wrap: anywhere;
  text-decoration: none;
}

a:hover { background: var(--wash); }
a[aria-current] { background: var(--paper); box-shadow: 0 0 0 1px var(--input); }
strong { font-weight: 600; }
small { display: block; color: var(--muted-foreground); }

@media (width <= 52rem) {
  .shelf { flex-direction: column; align-items: stretch; }
  nav { flex: none; }
  ul { display: flex; white-space: nowrap; }
}
