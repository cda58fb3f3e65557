.plane { display: block; width: 100%; height: 100%; overflow: visible; }
.bridge { fill: none; stroke: #5d688a; stroke-width: 9; stroke-linejoin: round; }
.paint { transition: fill 0.2s; }
.cabin { fill: #dde3f0; }
.cockpit { fill: none; stroke: var(--ink); stroke-width: 2.2; stroke-linecap: round; }

.seating { height: 76%; }
.seating:last-child { scale: -1 1; }
.seat-back { fill: #8a93ad; }
.seat { fill: #aab3cb; }
.pot { fill: #c98d62; }
.leaf { fill: #5b9e6b; stroke: #468256; }

.airfield { position: absolute; inset: 0 0 auto; width: 100%; height: 62%; }
.sun { fill: #fff3c9; }
.cloud { fill: none; stroke: white; stroke-linecap: round; stroke-width: 13; opacity: 0.6; }
.far-buildings { fill: #b9b3c4; }
.tower { fill: #7d84a8; }
.tower-glass { fill: #ffe9a8; }
.mullions { stroke: white; stroke-opacity: 0.45; stroke-width: 3; }
.takeoff { fill: white; transform: translate(730px, 45px) rotate(-9deg); }

@media (prefers-reduced-motion: no-preference) {
  .takeoff { animation: take-off 16s linear -11.5s infinite; }
}

@keyframes take-off {
  from { transform: translate(-60px, 90px) rotate(-4deg); }
  to { transform: translate(1040px, 10px) rotate(-10deg); }
}

@media (max-width: 48rem), (max-height: 34rem) {
  .seating { display: none; }
}
