/* The halves share their rows, so that they stay level though only one has a line above its story. */
section {
  display: grid;
  grid-template: subgrid / minmax(0, 1fr);
  grid-row: span 4;
  row-gap: 0;
  align-items: start;
}

h2 { display: flex; gap: 0.4rem; align-items: center; }
h2 :global(svg) { color: var(--leaning); }
.definition { display: flex; align-items: center; min-height: 2.25rem; }
.definition input { flex: none; width: 4.5rem; }

.spell-story {
  min-height: 5.9rem;
  margin: 0.5rem 0 0.75rem;
  padding: 0.7rem 1rem;
  border-radius: var(--radius);
  background: color-mix(in srgb, var(--leaning) 9%, transparent);
}

.spell-story strong { color: var(--leaning); font: 700 1.15rem / 1.5 var(--font-heading); }
