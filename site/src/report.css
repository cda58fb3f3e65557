.report {
  display: grid;
  grid-template-columns: minmax(0, 1fr);
  align-content: start;
  gap: 1rem;
  width: min(100%, 64rem);
  margin-inline: auto;
  padding: clamp(0.75rem, 3vw, 2rem) clamp(0.5rem, 2vw, 1rem) 3rem;
}

h1, h3, p, dl, dd { margin: 0; }
ul, ol { margin: 0; padding: 0; list-style: none; }
h3 { font-size: 1rem; }

.pass { display: grid; grid-template-columns: 1fr 17rem; color: var(--ink); }
.result, .stub { display: grid; gap: 0.5rem; padding: 1.25rem 1.5rem; border-radius: 1rem; background: #fbf5e6; }
.result { position: relative; border-left: 0.9rem solid var(--yellow); }
.result p { font-size: 1rem; }
.stub { grid-template-rows: 1fr; border-left: 2px dashed #b9ad90; }

h1 { color: inherit; font-size: clamp(1.6rem, 4vw, 2.4rem); font-weight: 800; line-height: 1.1; outline: none; }

.result .eyebrow, dt {
  color: #6b6350;
  font-size: 0.75rem;
  font-weight: 700;
  letter-spacing: 0.14em;
  text-transform: uppercase;
}

.result .stamp {
  position: absolute;
  right: 1.25rem;
  top: 0.9rem;
  padding: 0.1rem 0.6rem;
  border: 2px solid;
  border-radius: 0.4rem;
  color: #6b6350;
  font-size: 0.75rem;
  font-weight: 800;
  text-transform: uppercase;
  rotate: 3deg;
}

.result .beaten { color: #c22436; }

.party { display: grid; grid-auto-columns: minmax(0, 4.25rem); grid-auto-flow: column; }
dl { display: flex; flex-wrap: wrap; justify-content: space-between; gap: 0.5rem; }
dd { font-size: 1.25rem; font-weight: 700; }
.stub button { min-height: 2.6rem; font-weight: 700; }

.diagnosis { color: var(--soft); font-size: 1.05rem; }
.diagnosis strong { display: block; color: white; font-size: 1.5rem; }

.kinds { display: grid; grid-template-columns: repeat(auto-fit, minmax(15rem, 1fr)); gap: 0.75rem; }

.kinds li, .days li {
  display: grid;
  align-content: start;
  gap: 0.4rem;
  padding: 0.8rem 1rem;
  border: 2px solid transparent;
  border-radius: 0.75rem;
  background: var(--night);
}

.kinds .culprit { border-color: var(--verdict); }
.kinds h3 { display: flex; align-items: center; gap: 0.5rem; }
.count { margin-left: auto; color: var(--verdict); font-size: 2rem; line-height: 1; }

.bar { display: grid; grid-template-columns: 2.3rem 1fr 1.8rem; align-items: center; gap: 0.4rem; }
.bar > :last-child { text-align: right; }
.track { height: 0.6rem; overflow: hidden; border-radius: 1rem; background: var(--panel); }
.track span { display: block; height: 100%; border-radius: inherit; background: var(--verdict); }
.luck { color: var(--soft); }
.luck .track span { background: #6b779b; }

.days { display: grid; gap: 0.4rem; }
.days li { grid-template-columns: 6.5rem 1fr 9rem 15rem; align-items: center; padding-block: 0.4rem; }
.days p { color: #ff9a9a; }
.days .kept p { color: #5fdc92; }
.days li > :global(.marks) { justify-content: start; }
.faces { display: flex; flex-wrap: wrap; gap: 0.25rem; }

/* Below this, a row has no room for eight faces beside ten badges. */
@media (max-width: 60rem) {
  .days li { grid-template-columns: 1fr auto; padding: 0.6rem; }
  .days p { grid-area: 1 / 2; }
  .faces, .days li > :global(.marks) { grid-column: 1 / -1; --portrait: 1.9rem; }
}

@media (max-width: 48rem) {
  .pass { grid-template-columns: minmax(0, 1fr); }
  .result, .stub { padding: 1rem; }
  .result { position: relative; border-left: 0; border-top: 0.6rem solid var(--yellow); }
  .stub { border-left: 0; border-top: 2px dashed #b9ad90; }
}
