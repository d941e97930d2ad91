.entry {
  display: grid;
  place-content: center;
  gap: 0.15rem;
  width: 100%;
  min-height: 3.1rem;
  border-radius: 0.4rem;
}

.entry:hover { background: var(--wash); box-shadow: 0 0 0 1px var(--border); }

small { font-size: 0.75rem; font-weight: 400; }
.standing-incomplete { color: var(--unread); font-weight: 600; }
.standing-has_allergens { color: var(--muted-foreground); }
.standing-clear { color: var(--clear); font-weight: 600; }

.notices { display: flex; flex-wrap: wrap; gap: 0.6rem; }
.notices:empty { display: none; }
.notices > :global(*) { flex: 1 1 26rem; margin: 0; }

.tools { flex-wrap: nowrap; max-width: 100%; }
.tools > div { min-width: 0; }
.tools :global(input) { width: 100%; min-width: 0; }
.tools button { flex: none; }
th a { color: var(--foreground); font-weight: 600; text-decoration: none; }

/* A printout has no search box to show why products are missing. */
.search-note { font-weight: 600; overflow-wrap: anywhere; }

@media screen {
  .search-note { display: none; }
}
