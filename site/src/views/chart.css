#chart { position: relative; }
.chart { display: block; width: 100%; }
