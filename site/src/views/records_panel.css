.records { grid-template-columns: 20rem minmax(0, 1fr); }
.records .tally { margin: 0.4rem 0; font-size: 1rem; font-weight: 700; }

@media (max-width: 60rem) {
  .records { grid-template-columns: minmax(0, 1fr); }
}
