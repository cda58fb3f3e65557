.plane { display: block; width: 100%; height: 100%; overflow: visible; }
.bridge { fill: none; stroke: #5d688a; stroke-width: 9; stroke-linejoin: round; }
.paint { transition: fill 0.2s; }
.cabin { fill: #dde3f0; }
.cockpit { fill: none; stroke: var(--ink); stroke-width: 2.2; stroke-linecap: round; }

.seating { height: 76%; }
.seating:last-child { scale: -1 1; }
.seat-back { fill: #8a93ad; }
.seat { fill: #aab3cb; }
.pot { fill: #c98d62; }
.leaf { fill: #5b9e6b; stroke: #468256; }

@media (max-width: 48rem) {
  .seating { display: none; }
}
