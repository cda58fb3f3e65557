.share { min-height: 2.6rem; border: 1px solid #8d8367; background: none; color: var(--ink); font-weight: 700; }
.share:hover { background: #efe5cb; }
