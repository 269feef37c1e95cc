.pair { display: grid; grid-template-columns: repeat(auto-fit, minmax(13rem, 1fr)); gap: 1rem; }

textarea {
  height: 9rem;
  field-sizing: fixed;
  font: 0.85rem / 1.45 ui-monospace, monospace;
  white-space: pre;
}

.loaded, .preview, .problems {
  padding: 0.7rem 0.9rem;
  border-radius: var(--radius);
  background: var(--muted);
}

.problems { border-inline-start: 3px solid var(--dry); }
ul { margin: 0.25rem 0 0; padding-inline-start: 1.1rem; }
li { margin: 0; }
footer small { margin-inline-end: auto; }
