h2 { overflow-wrap: anywhere; }
p { margin: 0; }
.choices { display: grid; grid-template-columns: 1fr 1fr; gap: 0.5rem 0.8rem; }
label { gap: 0.15rem; justify-items: start; min-width: 0; margin: 0; }
select { width: 100%; min-width: 0; color: var(--muted-foreground); }
.is-declared select { border-color: var(--foreground); color: var(--foreground); font-weight: 600; }
