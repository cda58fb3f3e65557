.weeks { padding: 0.25rem 1rem 0.5rem; border-radius: 0.75rem; background: var(--night); }
.open { font-weight: 700; text-decoration: underline; }
.carry-on { font-weight: 700; }
h2 { outline: none; }
