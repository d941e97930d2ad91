.member { display: inline-flex; align-items: center; gap: 0.3rem; }
.member :global(svg) { color: var(--muted-foreground); }
em { color: var(--unread); font-size: 0.72rem; font-style: normal; font-weight: 700; }
em.paused { color: var(--muted-foreground); }
