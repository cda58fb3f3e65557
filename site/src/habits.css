h3, p { margin: 0; }

.diagnosis, .caveat { color: var(--soft); font-size: 1.05rem; }
.diagnosis strong { display: block; color: white; font-size: 1.5rem; }

ul {
  display: grid;
  grid-template-columns: repeat(auto-fit, minmax(15rem, 1fr));
  gap: 0.75rem;
  margin: 0;
  padding: 0;
  list-style: none;
}

li {
  display: grid;
  align-content: start;
  gap: 0.4rem;
  padding: 0.8rem 1rem;
  border: 2px solid transparent;
  border-radius: 0.75rem;
  background: var(--night);
}

.kinds .culprit { border-color: var(--verdict); }
.causes { --verdict: var(--yellow); }
h3 { display: flex; align-items: center; gap: 0.5rem; min-height: 2rem; font-size: 1rem; }
.count { margin-left: auto; color: var(--verdict); font-size: 2rem; line-height: 1; }

.bar { display: grid; grid-template-columns: 2.3rem 1fr 3.2rem; align-items: center; gap: 0.4rem; }
.bar > :last-child { text-align: right; }
.track { height: 0.6rem; overflow: hidden; border-radius: 1rem; background: var(--panel); }
.track span { display: block; height: 100%; border-radius: inherit; background: var(--verdict); }
.luck { color: var(--soft); }
.luck .track span { background: #6b779b; }
