.stack { --gap: 0.7rem; }
.follow { display: flex; flex-wrap: wrap; align-items: center; gap: 0.4rem; --portrait: 1.6rem; }
.follow button { padding: 0 0.8rem 0 0.2rem; border-radius: 2rem; background: var(--night); }
.follow [aria-pressed="true"] { background: #f4f1e8; color: var(--ink); }
.chart { padding: 0.6rem; overflow-x: auto; border-radius: 0.75rem; background: var(--night); }
.answers { padding: 0.25rem 1rem 0.5rem; border-radius: 0.75rem; background: var(--night); }
.judged { display: inline-flex; align-items: center; gap: 0.5em; }
