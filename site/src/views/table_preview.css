.preview, .problems {
  padding: 0.7rem 0.9rem;
  border-radius: var(--radius);
  background: var(--muted);
}

.problems { border-inline-start: 3px solid var(--dry); }
ul { margin: 0.25rem 0 0; padding-inline-start: 1.1rem; }
li { margin: 0; }
