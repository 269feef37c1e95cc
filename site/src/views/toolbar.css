.toolbar .row { --gap: 0.25rem; flex-wrap: nowrap; }
.presets { margin-inline-end: auto; }
.dates { position: relative; max-width: 100%; }
input { width: 8.9rem; min-width: 0; }

.complaint {
  position: absolute;
  top: 100%;
  z-index: 1;
  margin: 0.25rem 0 0;
  padding: 0.3rem 0.6rem;
  border-radius: var(--radius);
  background: var(--foreground);
  color: var(--background);
  font-size: 0.8rem;
}

@media (max-width: 36rem) {
  input, .segmented button { padding-inline: 0.4rem; }
}

/* The arrows and the zoom's buttons give up their room, so that no date or word is cut off. */
@media (max-width: 24rem) {
  .toolbar .row { --gap: 0.125rem; }
  button.icon { width: 1.5rem; min-width: 0; }
  input, .segmented button, .presets button { padding-inline: 0.25rem; font-size: 0.8rem; }
  input::-webkit-calendar-picker-indicator { margin: 0; }
}
