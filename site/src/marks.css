.marks { display: inline-flex; flex-wrap: wrap; justify-content: center; gap: 0.2em; }

.mark {
  display: inline-grid;
  flex: none;
  place-items: center;
  width: 1.5em;
  height: 1.5em;
  border-radius: 50%;
  background: var(--verdict);
  color: var(--ink);
}

.mark :global(svg) { width: 0.95em; height: 0.95em; stroke-width: 2.5; }
