.entry {
  display: grid;
  place-content: center;
  gap: 0.15rem;
  width: 100%;
  min-height: 3.1rem;
  border-radius: 0.4rem;
}

small { font-size: 0.75rem; font-weight: 400; }
.standing-incomplete { color: var(--unread); font-weight: 600; }
.standing-has_allergens { color: var(--muted-foreground); }
.standing-clear { color: var(--clear); font-weight: 600; }
