.figure { display: block; width: 100%; overflow: visible; }
path { stroke-linecap: round; stroke-linejoin: round; }

.portrait {
  flex: none;
  width: var(--portrait, 2.25rem);
  height: var(--portrait, 2.25rem);
  border: 2px solid;
  border-radius: 50%;
  background: #55648a;
}

.shadow { fill: rgb(20 25 50 / 0.2); }
.handle { fill: none; stroke: #4a5068; stroke-width: 2; }
.suitcase { filter: brightness(0.72); }
.straps { stroke: rgb(255 255 255 / 0.4); stroke-width: 1.5; }
.leg { fill: none; stroke: #2c3352; stroke-width: 7; transform-origin: 30px 74px; }
.arm { fill: none; stroke-width: 7; filter: brightness(0.88); }
.lanyard { fill: none; stroke: rgb(20 25 50 / 0.55); stroke-width: 1.4; }
.pass { fill: white; }
.eyes { stroke: #201a24; stroke-width: 3.2; }
.mouth { fill: none; stroke: #4a1f24; stroke-width: 1.7; }
.glasses { fill: none; stroke: #6b3a3a; stroke-width: 1.2; }
.brim { stroke-width: 4.5; }

@media (prefers-reduced-motion: no-preference) {
  .waving { transform-origin: 18px 52px; animation: wave 0.45s ease-in-out infinite alternate; }
  .walking .leg { animation: stride 0.25s ease-in-out infinite alternate; }
  .walking .leg.other { animation-direction: alternate-reverse; }
  .walking .body { animation: bob 0.25s ease-in-out infinite alternate; }
}

@keyframes wave { to { rotate: 16deg; } }
@keyframes stride { to { translate: 0 -6px; } }
@keyframes bob { to { translate: 0 2px; } }
