.welcome {
  display: grid;
  gap: 1.25rem;
  max-width: 62rem;
  margin: auto;
  padding: 1.75rem 1rem;
}

h1 { display: grid; gap: 0.14em; margin: 0; font-size: clamp(1.1rem, 5.7vw, 2.9rem); }
.words { display: flex; justify-content: center; gap: 0.6em; letter-spacing: 0; }

.pitch {
  max-width: 44rem;
  margin: 0 auto;
  color: var(--soft);
  font-size: 1.1rem;
  text-align: center;
  text-wrap: balance;
}

.lineup {
  display: flex;
  justify-content: center;
  gap: 1.5%;
  margin: 0;
  padding: 1.25rem 1rem 0.6rem;
  border-radius: 1rem 1rem 0 0;
  background: linear-gradient(#7fb6e6, #fbdcb0 62%, #c9b898 62%, var(--floor) 65%);
  color: var(--ink);
  font-size: 0.85rem;
  font-weight: 700;
  list-style: none;
  text-align: center;
}

.lineup li { flex: 0 1 5.5rem; min-width: 0; }
