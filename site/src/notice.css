.notice {
  display: flex;
  flex-wrap: wrap;
  align-items: center;
  justify-content: center;
  gap: 0.25em 0.4em;
}

.part, .flight { display: inline-flex; align-items: center; gap: 0.3em; --portrait: 1.4em; }
.part > :global(svg) { flex: none; width: 1em; height: 1em; color: var(--soft); }

.old-gate { display: inline-flex; align-items: center; gap: 0.15em; font-size: 0.72em; }
.old-gate small { color: white; font-size: max(0.7em, 0.8rem); font-weight: 700; white-space: nowrap; }
