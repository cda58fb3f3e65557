/* The height is fixed, so that the gates below never move under the pointer. In a window that's too
   short it sticks, so that no announcement is scrolled out of sight. */
.sign {
  container-type: inline-size;
  position: sticky;
  z-index: 5;
  top: 0;
  display: grid;
  grid-template: auto minmax(0, 1fr) auto / minmax(0, 1fr);
  place-items: center;
  height: 13.5rem;
  padding: 0.8rem 1rem 0.9rem;
  overflow: hidden;
  border: 3px solid #39415a;
  border-radius: 1rem;
  background: var(--sign);
  box-shadow: 0 0.75rem 2rem rgb(0 0 0 / 0.4);
  text-align: center;
}

h2 {
  margin: 0;
  color: var(--yellow);
  font-size: 0.85rem;
  letter-spacing: 0.14em;
  text-transform: uppercase;
}

p { margin: 0; color: var(--soft); }
.headline { font-size: clamp(1.9rem, 4.2vw, 3rem); }
.spoken { display: flex; align-items: center; gap: 0.4em; --portrait: 1.4em; }
.spoken strong { color: var(--verdict); font-size: 0.85em; line-height: 1.1; }
.sentence { color: #e6eaf5; font-size: 1.2rem; text-wrap: balance; }
footer { display: flex; align-items: center; justify-content: center; gap: 1rem; }

.departures {
  display: flex;
  flex-wrap: wrap;
  justify-content: center;
  gap: 0.35em 1.6em;
  margin: 0;
  padding: 0;
  font-size: clamp(1rem, 2.8vw, 1.75rem);
  list-style: none;
}

.departures.crowded { font-size: clamp(0.8rem, 1.65vw, 1.25rem); }
.departures li { display: flex; gap: 0.3em; }
.departures:not(.crowded) { max-width: 25em; }

.hint { font-size: 0.85rem; }
.repeat { padding: 0.1em 0.6em; border-radius: 1em; background: white; color: var(--ink); white-space: nowrap; }

.summary { display: grid; gap: 0.4rem; }
.summary .row { justify-content: center; gap: 0.2rem 1rem; font-size: 1.4rem; }
.summary strong { font-size: 1.5em; line-height: 1.1; }
footer button { padding-inline: 1.25rem; font-size: 1rem; font-weight: 700; }

.time-left {
  position: absolute;
  inset: auto 0 0;
  height: 5px;
  background: var(--yellow);
  transform-origin: left;
  animation: run-out linear forwards;
}

@keyframes run-out { to { scale: 0 1; } }

/* Here the tiles are sized by the sign and not by the window, since it may have only half of that.
   The sign's width also limits how far the browser's text size enlarges the rest. */
@media (max-width: 40rem), (max-height: 34rem) {
  .sign { height: 14rem; padding: 0.7rem min(0.4rem, 2vw) 0.8rem; }
  h2, footer p { font-size: min(0.85rem, 5.5cqw); }
  .headline { font-size: min(1.9rem, 9cqw); }
  .summary .row { font-size: 1.1rem; }
  .summary :global(.marks) { font-size: min(1em, 5.8cqw); }
  .sentence { font-size: min(1.05rem, 8cqw); }
  footer { gap: min(1rem, 6.5cqw); }
  footer button { padding-inline: min(1.25rem, 8cqw); font-size: min(1rem, 7cqw); }
  .departures { font-size: min(1.15rem, 7.5cqw); gap: 0.15em 1em; }
  .departures:not(.crowded) { max-width: 12em; }
  .departures.crowded { font-size: min(4.1cqw, 1.1rem); gap: 0.35em 1.1em; }
}

@media (pointer: coarse) {
  .hint span { display: none; }
}

@media (max-height: 34rem) and (min-width: 36rem), (max-height: 544px) and (min-width: 576px) {
  .sign { height: 100%; }
}
