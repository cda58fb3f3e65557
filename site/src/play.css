.play {
  display: flex;
  flex-direction: column;
  gap: 0.75rem;
  width: min(100%, 72rem);
  margin-inline: auto;
  padding: 0.6rem clamp(min(0.4rem, 2vw), 1.5vw, 1rem) clamp(0.4rem, 1.5vw, 1rem);
}

/* The header grows with the browser's text only as far as the window has room for Pause. */
header {
  --unit: min(1rem, 5vw);
  display: grid;
  grid-template-columns: 1fr auto 1fr;
  align-items: center;
  height: calc(2.4 * var(--unit));
}

h1 { margin: 0; font-size: 1.05rem; }
h1 span { color: var(--yellow); }

.tools { display: flex; justify-content: end; gap: calc(0.25 * var(--unit)); }
.tools button { width: calc(2.4 * var(--unit)); height: calc(2.4 * var(--unit)); min-height: 0; }
.tools :global(svg) { width: calc(1.3 * var(--unit)); height: calc(1.3 * var(--unit)); }

.calendar { display: flex; gap: calc(0.25 * var(--unit)); margin: 0; padding: 0; list-style: none; }

.calendar li {
  padding: 0.2rem 0.7rem;
  border-radius: 1rem;
  background: var(--panel);
  color: var(--soft);
  font-size: calc(0.8 * var(--unit));
  font-weight: 700;
}

.calendar [aria-current] { background: var(--yellow); color: var(--ink); }
.calendar .kept { color: #5fdc92; }
.calendar .lost { color: #ff9a9a; text-decoration: line-through; }

@media (max-width: 48rem) {
  header { grid-template-columns: auto 1fr; }
  h1 { position: absolute; width: 1px; overflow: hidden; clip-path: inset(50%); white-space: nowrap; }
  .calendar li { padding-inline: calc(0.5 * var(--unit)); }
}

/* On a phone that's held sideways, the sign goes beside the terminal, whatever its text's size. */
@media (max-height: 34rem) and (min-width: 36rem), (max-height: 544px) and (min-width: 576px) {
  .play {
    display: grid;
    grid-template: auto calc(100dvh - 3.75rem) / minmax(0, 1fr) minmax(0, 1fr);
    gap: 0.4rem;
    padding: 0.4rem;
  }

  header { grid-column: 1 / -1; }
}
