.with-scales { display: grid; grid-template-columns: auto minmax(0, 1fr); }
.scales { overflow: visible; }
#chart { position: relative; }
.chart { display: block; width: 100%; cursor: crosshair; touch-action: pan-y; user-select: none; }
.pointed { fill: var(--foreground); opacity: 0.12; }

/* A press redraws what's under it, and a double click is lost if its target has gone. */
.chart :global(*) { pointer-events: none; }
