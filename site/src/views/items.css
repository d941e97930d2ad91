h2 { display: flex; font: 600 1.3rem var(--font-heading); }
