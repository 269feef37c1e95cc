.legend, label { color: var(--muted-foreground); font-size: 0.78rem; }
ul { display: flex; flex: 1 1 20rem; flex-wrap: wrap; gap: 0.2rem 0.9rem; margin: 0; padding: 0; }
li { display: flex; gap: 0.35rem; align-items: center; margin: 0; }
i { width: 0.8rem; height: 0.8rem; }
.ramp { display: flex; }
.ramp i { width: 4px; background: var(--shade); }
.inner { background: var(--inner-band); }
.outer { background: var(--outer-band); }
.hot-lane { height: 5px; background: var(--warm); }
.dry-lane { height: 5px; background: var(--dry-spell); }
.rainfall { width: 5px; background: var(--wet); }
