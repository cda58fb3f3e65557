.welcome {
  display: grid;
  grid-template-columns: minmax(0, 1fr);
  gap: 1.25rem;
  width: min(100%, 62rem);
  margin: auto;
  padding: 1.75rem 1rem;
}

h1 { display: grid; gap: 0.14em; margin: 0; font-size: clamp(1.1rem, 5.7vw, 2.9rem); }
.words { display: flex; justify-content: center; gap: 0.6em; letter-spacing: 0; }

.pitch {
  max-width: 44rem;
  margin: 0 auto;
  color: var(--soft);
  font-size: 1.1rem;
  text-align: center;
  text-wrap: balance;
}

.window {
  position: relative;
  background: linear-gradient(#7fb6e6, #fbdcb0 62%, #c9b898 62%, var(--floor) 65%);
}

.lineup {
  position: relative;
  align-items: end;
  height: 10rem;
  display: flex;
  justify-content: center;
  gap: 1.5%;
  margin: 0;
  padding: 1.25rem 1rem 0.6rem;
  color: var(--ink);
  font-size: 0.85rem;
  font-weight: 700;
  list-style: none;
  text-align: center;
}

.lineup li { flex: 0 1 5.5rem; min-width: 0; }

.elsewhere { display: flex; flex-wrap: wrap; align-items: center; justify-content: center; gap: 0.5rem 1.5rem; }

/* It floats, so that the buttons don't jump when a pace with no record is chosen. */
.record {
  position: absolute;
  top: 0;
  right: 0;
  margin: 0;
  padding: 0.15rem 0.9rem;
  border-bottom-left-radius: 0.75rem;
  background: var(--panel);
  color: var(--yellow);
  font-weight: 700;
}

.check-in { position: relative; overflow: hidden; border: 1px solid var(--line); border-radius: 1rem; background: var(--panel); }

.choices {
  display: flex;
  flex-wrap: wrap;
  align-items: end;
  justify-content: center;
  gap: 0.9rem 2rem;
  padding: 0.9rem 1rem 1rem;
}

.choices > div { display: grid; gap: 0.3rem; }
.choices span { color: var(--soft); font-size: 0.85rem; }
.segmented button { flex: 1; }
.segmented [aria-pressed="true"] { background: #f4f1e8; color: var(--ink); }
.start { min-height: 3rem; padding-inline: 1.75rem; font-size: 1.1rem; font-weight: 700; }

.examples { display: grid; gap: 0.7rem; color: var(--soft); text-align: center; }
.examples p { margin: 0; }
.examples b { color: white; }

.examples ol {
  display: grid;
  grid-template-columns: repeat(auto-fit, minmax(17rem, 1fr));
  gap: 0.75rem;
  margin: 0;
  padding: 0;
  list-style: none;
}

.examples li {
  display: grid;
  gap: 0.5rem;
  padding: 0.75rem 0.5rem;
  border: 1px solid #39415a;
  border-radius: 0.75rem;
  background: var(--sign);
  font-size: 1.15rem;
}

.examples li p { font-size: 0.9rem; }

h2 {
  margin: 0;
  color: var(--yellow);
  font-size: 0.75rem;
  letter-spacing: 0.14em;
  text-transform: uppercase;
}

@media (max-width: 40rem) {
  .pitch { font-size: 1rem; }
  .choices > * { width: 100%; }
  .segmented { width: 100%; }
}
