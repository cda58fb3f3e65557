h3, p { margin: 0; }
ol { margin: 0; padding: 0; list-style: none; }
h3 { font-size: 1rem; }

.result .stamp {
  position: absolute;
  right: 1.25rem;
  top: 0.9rem;
  padding: 0.1rem 0.6rem;
  border: 2px solid;
  border-radius: 0.4rem;
  color: #6b6350;
  font-size: 0.75rem;
  font-weight: 800;
  text-transform: uppercase;
  rotate: 3deg;
}

.result .beaten { color: #c22436; }

.party { display: grid; grid-auto-columns: minmax(0, 4.25rem); grid-auto-flow: column; }

.days { display: grid; gap: 0.4rem; }

.days li {
  display: grid;
  grid-template-columns: 6.5rem 1fr 9rem 15rem;
  align-items: center;
  gap: 0.4rem;
  padding: 0.4rem 1rem;
  border: 2px solid transparent;
  border-radius: 0.75rem;
  background: var(--night);
}

.days p { color: #ff9a9a; }
.days .kept p { color: #5fdc92; }
.days li > :global(.marks) { justify-content: start; }
.faces { display: flex; flex-wrap: wrap; gap: 0.25rem; }

/* Below this, a row has no room for eight faces beside ten badges. */
@media (max-width: 60rem) {
  .days li { grid-template-columns: 1fr auto; padding: 0.6rem; }
  .days p { grid-area: 1 / 2; }
  .faces, .days li > :global(.marks) { grid-column: 1 / -1; --portrait: 1.9rem; }
}
