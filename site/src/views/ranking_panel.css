.ranking { grid-template-columns: minmax(0, 1fr) 25rem; }
.allowance { min-height: 2.25rem; margin-top: 0.75rem; }
.left-out { display: flex; flex-wrap: wrap; gap: 0.35rem; margin: 0.5rem 0 0; padding: 0; }
.left-out li { margin: 0; font-weight: 400; }

@media (max-width: 60rem) {
  .ranking { grid-template-columns: minmax(0, 1fr); }
}
