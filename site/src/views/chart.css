#chart { position: relative; }
.chart { display: block; width: 100%; cursor: crosshair; touch-action: pan-y; user-select: none; }
.pointed { fill: var(--foreground); opacity: 0.12; }
