.quotation {
  margin: 0;
  padding: 0.8rem 1.1rem;
  border: 1px solid var(--border);
  border-radius: var(--radius);
  background: var(--paper);
  color: var(--foreground);
  font: var(--quotation-size, 1.08rem) / 1.8 var(--font-heading);
  overflow-wrap: anywhere;
  white-space: pre-wrap;
}

/* An outline has a guide line for each bracket that's open. */
.line {
  --indent: min(var(--depth) * 1.6rem, 60%);
  padding-inline-start: var(--indent);
  background: repeating-linear-gradient(90deg, transparent 0 0.4rem, var(--border) 0.4rem 0.5rem, transparent 0.5rem 1.6rem)
    0 0 / var(--indent) 100% no-repeat;
}

mark {
  padding-block: 0.1em;
  padding-inline: 0;
  border-radius: 0.25em 0.12em 0.3em 0.15em;
  color: inherit;
  box-decoration-break: clone;
}

.mark-definite { background: var(--highlight); box-shadow: 0 0 0 0.08em var(--highlight); }

.mark-possible {
  background: repeating-linear-gradient(120deg, var(--highlight) 0 3px, transparent 3px 6px);
}

.suggested {
  text-decoration: underline dotted var(--pen) 3px;
  text-underline-offset: 0.25em;
}

.tag::after {
  content: attr(data-words);
  margin-inline: 0.35em 0.15em;
  color: var(--pen);
  font: 700 0.62rem/1 var(--font-sans);
  letter-spacing: 0.04em;
  text-transform: uppercase;
  vertical-align: 0.7em;
  white-space: nowrap;
}
