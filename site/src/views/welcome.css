ol {
  display: grid;
  grid-template-columns: repeat(auto-fit, minmax(16rem, 1fr));
  gap: 1.25rem;
  max-width: none;
  padding: 0;
}

li {
  display: flex;
  flex-direction: column;
  align-items: start;
  gap: 0.8rem;
  margin: 0;
  padding: 1.5rem;
  border: 1px solid var(--border);
  border-radius: var(--radius);
  background: var(--paper);
  counter-increment: step;
}

li > * { margin: 0; }
li::before { content: counter(step); color: var(--primary-text); font: 600 2.2rem/1 var(--font-heading); }
