.play {
  display: flex;
  flex-direction: column;
  gap: 0.75rem;
  width: min(100%, 72rem);
  margin-inline: auto;
  padding: 0.6rem clamp(0.4rem, 1.5vw, 1rem) clamp(0.4rem, 1.5vw, 1rem);
}

header { display: grid; grid-template-columns: 1fr auto 1fr; align-items: center; height: 2.4rem; }
h1 { margin: 0; font-size: 1.05rem; }
h1 span { color: var(--yellow); }

.tools { display: flex; justify-content: end; gap: 0.25rem; }
.tools button { width: 2.4rem; height: 2.4rem; }
.tools :global(svg) { width: 1.3rem; height: 1.3rem; }

.calendar { display: flex; gap: 0.25rem; margin: 0; padding: 0; list-style: none; }

.calendar li {
  padding: 0.2rem 0.7rem;
  border-radius: 1rem;
  background: var(--panel);
  color: var(--soft);
  font-size: 0.8rem;
  font-weight: 700;
}

.calendar [aria-current] { background: var(--yellow); color: var(--ink); }
.calendar .kept { color: #5fdc92; }
.calendar .lost { color: #ff9a9a; text-decoration: line-through; }

@media (max-width: 48rem) {
  header { grid-template-columns: auto 1fr; }
  h1 { position: absolute; width: 1px; overflow: hidden; clip-path: inset(50%); white-space: nowrap; }
  .calendar li { padding-inline: 0.5rem; }
}

/* On a phone that's held sideways, the sign goes beside the terminal. */
@media (max-height: 34rem) and (min-width: 36rem) {
  .play {
    display: grid;
    grid-template: auto calc(100dvh - 3.75rem) / minmax(0, 1fr) minmax(0, 1fr);
    gap: 0.4rem;
    padding: 0.4rem;
  }

  header { grid-column: 1 / -1; }
}
