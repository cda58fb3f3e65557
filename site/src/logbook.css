.segmented { justify-self: start; margin-top: 0.4rem; background: #e9dfc4; }
.segmented button { min-height: 2.2rem; color: var(--ink); font-weight: 700; }
.segmented [aria-pressed="true"] { background: var(--ink); color: #fbf5e6; }
.segmented button:focus-visible { outline-offset: 3px; }
.stub .primary { align-self: end; }

.nothing { margin: 0; padding-block: 3rem; color: var(--soft); font-size: 1.05rem; text-align: center; }
.delete-all { justify-self: center; min-height: 2.6rem; }

@media (max-width: 30rem) {
  .segmented { justify-self: stretch; }
  .segmented button { flex: auto; padding-inline: 0.3rem; }
}
