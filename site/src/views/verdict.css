.verdict {
  display: grid;
  grid-template-columns: minmax(0, 1fr) 25rem;
  gap: 1rem 2.5rem;
  align-items: start;
}

/* Room is kept for a long answer, so that the chart doesn't move while it's being brushed. */
.story { display: flex; flex-direction: column; min-height: 12rem; padding: 0; }

.headline {
  margin: 0.35rem 0 0.5rem;
  font: 700 clamp(1.5rem, 2.7vw, 2.1rem) / 1.12 var(--font-heading);
  letter-spacing: -0.015em;
}

.headline.long { font-size: clamp(1.3rem, 2vw, 1.55rem); }
.details { margin: 0; color: var(--muted-foreground); font-size: 1rem; line-height: 1.5; }

.hint {
  display: flex;
  gap: 0.4rem;
  align-items: center;
  margin: auto 0 0;
  color: var(--primary-text);
  font-size: 0.8rem;
}

.rarity {
  padding: 0.2rem 0.65rem;
  border-radius: 1rem;
  background: var(--muted);
  font-size: 0.72rem;
  font-weight: 700;
  letter-spacing: 0.07em;
  text-transform: uppercase;
}

.rarity:is(.unusual, .very_unusual) { background: var(--leaning); color: var(--background); }

.measures {
  display: grid;
  grid-template-columns: 1fr 1fr;
  gap: 0.5rem;
  overflow: visible;
  border: 0;
  box-shadow: none;
}

.measures :global([role="tab"]) {
  display: grid;
  justify-content: start;
  gap: 0;
  height: auto;
  margin: 0;
  padding: 0.55rem 0.8rem;
  border: 1px solid var(--border);
  border-radius: var(--radius);
  box-shadow: none;
  text-align: start;
  white-space: normal;
}

.measures :global([aria-selected="true"]) {
  border-color: var(--foreground);
  background: var(--card);
  box-shadow: 0 0 0 1px var(--foreground);
}

.name, .place { color: var(--muted-foreground); font-size: 0.8rem; font-weight: 400; }
.figure { color: var(--foreground); font: 700 1.35rem / 1.35 var(--font-heading); }

@media (max-width: 60rem) {
  .verdict { grid-template-columns: minmax(0, 1fr); }
}

@media (max-width: 36rem) {
  .story { min-height: 18rem; }
}
