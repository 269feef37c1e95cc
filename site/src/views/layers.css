.band.outer { fill: var(--outer-band); }
.band.inner { fill: var(--inner-band); }
.hatch { fill: var(--muted-foreground); opacity: 0.45; }
.unshaded { fill: var(--foreground); }
.rain { fill: var(--wet); }
.normal-rain { fill: none; stroke: var(--foreground); opacity: 0.6; }
.rule { stroke: var(--foreground); opacity: 0.08; }
.veil { fill: var(--background); opacity: 0.25; }
.selection { fill: none; stroke: var(--foreground); stroke-width: 1.5; }
.selection-label { fill: var(--foreground); font-size: 12px; font-weight: 700; text-anchor: middle; }
.spells.hot { fill: var(--warm); }
.spells.dry { fill: var(--dry-spell); }
.marks { fill: var(--foreground); }
.marks.tied { fill: var(--background); stroke: var(--foreground); }
