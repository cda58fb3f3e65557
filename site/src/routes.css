.routes { display: block; width: 100%; min-width: 46rem; max-width: none; }
text { font-size: 13px; font-weight: 700; dominant-baseline: central; }
g { transition: opacity 0.2s; }
.faded { opacity: 0.15; }

.gate-row text { fill: var(--soft); }
.gate-row line { stroke: var(--line); stroke-opacity: 0.6; }
.route path { fill: none; stroke-width: 3; stroke-linecap: round; stroke-linejoin: round; }

.question text, .choice { fill: var(--verdict); }
.moment { stroke: var(--soft); stroke-opacity: 0.25; }
.miss { stroke: white; stroke-width: 2; stroke-dasharray: 2 4; }
.truth { fill: var(--night); stroke: white; stroke-width: 2; }
.choice { stroke: var(--night); }
