svg { width: 100%; border-radius: 8px; background: var(--well); }
text { font-size: 8px; }
text.seed { fill: var(--seed); }
text.meat { fill: var(--meat-text); }
line, polyline, circle { fill: none; vector-effect: non-scaling-stroke; }
.axes { stroke: #ffffff30; }
.course { stroke: #ffffff80; stroke-dasharray: 3 3; }
.target { stroke: var(--ivory); stroke-width: 1.5; }
.eaten { fill: var(--ivory); }

/* A bite's class says how many of its units were seed. */
.bite { stroke-width: 2; stroke-linecap: round; }
.seed-0 { stroke: var(--meat); }
.seed-1 { stroke: #ea4a3d; }
.seed-2 { stroke: #ee663b; }
.seed-3 { stroke: #f28639; }
.seed-4 { stroke: #f8a037; }
.seed-5 { stroke: #fcb435; }
.seed-6 { stroke: var(--seed); }
