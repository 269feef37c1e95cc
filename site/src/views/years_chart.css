svg { display: block; width: 100%; overflow: visible; }
.year-bar { cursor: pointer; }
.target { fill: transparent; }
.year-bar:hover .target { fill: var(--muted); }
.bar { fill: var(--leaning); opacity: 0.62; }
.selected .bar { opacity: 1; stroke: var(--foreground); stroke-width: 1.5; }
.normal { stroke: var(--foreground); stroke-dasharray: 4 3; pointer-events: none; }
.year { text-anchor: middle; }

.own {
  fill: var(--foreground);
  stroke: var(--background);
  stroke-width: 3px;
  paint-order: stroke;
  font-size: 12px;
  font-weight: 700;
}
