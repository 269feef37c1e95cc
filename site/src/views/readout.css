.readout {
  position: absolute;
  top: 11.5rem;
  width: max-content;
  max-width: calc(46% + 1.5rem);
  padding: 0.5rem 0.7rem;
  border: 1px solid var(--border);
  border-radius: var(--radius);
  background: var(--card);
  box-shadow: 0 4px 14px rgb(0 0 0 / 0.12);
  font-size: 0.8rem;
  pointer-events: none;
  translate: 12px;
}

.flipped { translate: calc(-100% - 12px); }
dl { display: grid; grid-template-columns: repeat(3, auto); gap: 0 0.7rem; margin: 0.2rem 0 0; }
dt, dd, p { margin: 0; font-size: inherit; }
p { margin-top: 0.2rem; font-weight: 700; }

@media (max-width: 36rem) {
  dl { grid-template-columns: repeat(2, auto); }
  .muted { display: none; }
}
