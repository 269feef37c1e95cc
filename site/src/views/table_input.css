textarea {
  height: 9rem;
  field-sizing: fixed;
  font: 0.85rem / 1.45 ui-monospace, monospace;
  white-space: pre;
}

.loaded { padding: 0.7rem 0.9rem; border-radius: var(--radius); background: var(--muted); }
