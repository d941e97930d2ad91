h2 { overflow-wrap: anywhere; }
h3 { margin: 0; color: var(--unread); font: 600 0.85rem var(--font-sans); }
p, ul { margin: 0; }
ul { padding: 0; list-style: none; }
li { margin: 0.25rem 0 0; }
b { font-weight: 600; }
