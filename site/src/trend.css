header { display: flex; flex-wrap: wrap; align-items: center; justify-content: space-between; gap: 0.5rem 1rem; }
.legend { display: flex; gap: 1rem; margin: 0; padding: 0; color: var(--soft); list-style: none; }
.legend li { display: flex; align-items: center; gap: 0.35rem; }
.legend svg { width: 1rem; height: 1rem; }

.trend { display: grid; grid-template-columns: 1.5rem minmax(0, 1fr); padding: 0.6rem; border-radius: 0.75rem; background: var(--night); }
.scale { width: 100%; }
text { fill: var(--soft); font-size: 13px; font-weight: 700; dominant-baseline: central; }

/* This starts a long chart at its right end, where the newest weeks are. */
.scroller { overflow-x: auto; direction: rtl; }

.plot { display: block; width: 100%; max-width: none; direction: ltr; }
.rule { stroke: var(--line); stroke-opacity: 0.6; }
.step { stroke: #6b779b; stroke-width: 2; }
.point { overflow: visible; stroke: var(--night); stroke-width: 1.5; }

.stroll { fill: #3fd6cf; }
.brisk { fill: var(--yellow); }
.sprint { fill: #b596ff; }
