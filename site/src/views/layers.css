.band.outer { fill: var(--outer-band); }
.band.inner { fill: var(--inner-band); }
.hatch { fill: var(--muted-foreground); opacity: 0.45; }
.unshaded { fill: var(--foreground); }
.rain { fill: var(--wet); }
.normal-rain { fill: none; stroke: var(--foreground); opacity: 0.6; }
.rule { stroke: var(--foreground); opacity: 0.08; }
