.terminal {
  container-type: size;
  position: relative;
  height: clamp(19rem, 100dvh - 19.25rem, 38rem);
  overflow: hidden;
  border-radius: 1rem;
  background: #283252;
  color: var(--ink);
  font-weight: 700;
  user-select: none;
  --apron: 22%;

  /* However large the browser's text, a label grows no further than it has room to. */
  --number-size: min(clamp(1.15rem, 2.4cqw, 1.6rem), 6.1cqw, 8.4cqh);
  --name-size: min(clamp(0.66rem, 1.6cqw, 0.95rem), 3.6cqw, 4.8cqh);
}

.hall {
  position: absolute;
  z-index: 1;
  inset: var(--apron) 0;
  display: flex;
  align-items: center;
  justify-content: space-between;
  border-block: 6px solid #9cc7e8;
  background:
    linear-gradient(transparent 27%, rgb(190 160 115 / 0.22) 0 76%, transparent 0),
    repeating-conic-gradient(rgb(120 90 40 / 0.05) 0 25%, transparent 0 50%) center / 4rem 4rem,
    var(--floor);
  pointer-events: none;
}

.gates {
  display: grid;
  grid-template: 30% 30% / repeat(6, minmax(0, 1fr));
  align-content: space-between;
  height: 100%;
}

/* A gate on the near side is the mirror image of one on the far side. */
.gate {
  position: relative;
  display: block;
  height: 100%;
  padding: 0;
  border-radius: 0;
  background: none;
  cursor: default;
  opacity: 1;
  outline: none;
  touch-action: manipulation;
}

.stand { position: absolute; inset: 37% 3% 5%; }
.far .stand { inset: 5% 3% 37%; }
.gate:not(.far) .stand > :global(svg) { scale: 1 -1; }

.number {
  position: absolute;
  z-index: 2;
  top: 23%;
  left: 50%;
  width: 2.35em;
  border-radius: 0.3em;
  background: var(--sign);
  box-shadow: 0 2px 5px rgb(0 0 0 / 0.35);
  color: var(--yellow);
  font-size: var(--number-size);
  font-weight: 700;
  line-height: 1.55;
  text-align: center;
  translate: -50% -50%;
  transition: scale 0.15s, background-color 0.15s;
}

.far .number { top: 77%; }
.asking .gate { cursor: pointer; }
.asking .gate:not(.passed-over) .number, .lit .number { background: var(--yellow); color: var(--ink); }
.lit .number { scale: 1.1; }
.chosen .number { background: white; color: var(--ink); }
.gate:focus-visible .number { outline: 3px solid #2f7df6; outline-offset: 2px; }

@media (hover: hover) {
  .asking .gate:hover { background: rgb(255 255 255 / 0.08); }
  .asking .gate:hover .number { scale: 1.2; }
}

.mark {
  position: absolute;
  top: -0.5em;
  left: -0.45em;
  display: grid;
  place-items: center;
  width: 1em;
  height: 1em;
  border-radius: 50%;
  color: white;
}

.mark :global(svg) { width: 0.75em; height: 0.75em; stroke-width: 4; }
.mark.right { background: #14894a; }
.mark.wrong { background: #d92d3f; }

.city, .tag, .bubble {
  position: absolute;
  left: 50%;
  padding: 0.1em 0.5em;
  border-radius: 1em;
  color: var(--ink);
  font-size: var(--name-size);
  font-weight: 700;
  line-height: 1.35;
  white-space: nowrap;
  translate: -50% 0;
}

.city { top: 42%; box-shadow: 0 0 0 2px var(--ink); }

/* The gate's number is 124% of the way down its stand, and the city keeps above it. */
.far .city { top: min(42%, 124% - 0.87 * var(--number-size) - 1.6em); }

ul { margin: 0; padding: 0; list-style: none; --step: min(13cqw, 84cqw / var(--count)); }

.walker {
  position: absolute;
  z-index: 3;
  top: 49%;
  left: calc(50% + (var(--place) - (var(--count) - 1) / 2) * var(--step));
  width: min(17cqh, 100cqw / var(--count), 19cqw);
  pointer-events: none;
  translate: -50% -50%;
  transition-property: top, left, scale, opacity;
  transition-timing-function: linear;
}

.walker.away {
  z-index: 4;
  top: 71%;
  left: calc((var(--column) + 0.5) * 100% / 6 + 5.2%);
  scale: 0.85;
}

.walker.away.far { top: 26%; }
.walker.asker { z-index: 4; }
.asking .walker:not(.asker) > :global(*) { opacity: 0.45; }
.tag { top: 100%; font-size: min(var(--name-size), var(--step) / (0.65 * var(--letters) + 0.45)); }

.bubble {
  bottom: calc(100% + 0.4em);
  padding: 0.25em 0.7em;
  background: var(--ink);
  color: white;
}

.bubble::after {
  content: "";
  position: absolute;
  top: 100%;
  left: calc(50% - 0.4em);
  border: 0.4em solid transparent;
  border-top-color: var(--ink);
}

@media (max-width: 48rem), (max-height: 34rem) {
  .terminal { height: clamp(min(17rem, 272px), 100dvh - 19.5rem, 32rem); --apron: 17%; }
  .gates { grid-template-rows: 23.5% 23.5%; }
  ul { --step: min(24cqw, 96cqw / var(--count)); }
  .city, .tag { padding-inline: 0.3em; }
  .walker.away { top: 69%; left: calc((var(--column) + 0.5) * 100% / 6); scale: 0.75; }
  .walker.away.far { top: 29%; }
  .walker.away .tag { opacity: 0; }
}

@media (max-height: 34rem) and (min-width: 36rem), (max-height: 544px) and (min-width: 576px) {
  .terminal { height: 100%; }
}

@media (prefers-reduced-motion: reduce) {
  .walker { transition-property: none; }
}
