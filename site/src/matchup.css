.matchup {
  display: grid;
  grid-template-columns: 1fr auto 1fr;
  gap: 0.5rem;
  padding: 1rem;
  border-radius: var(--radius);
  background: var(--counter);
}

.corner { display: flex; flex-direction: column; align-items: center; gap: 0.25rem; min-width: 0; overflow-x: clip; text-align: center }
.caption { color: var(--primary-text); font-size: 0.72rem; font-weight: 700; letter-spacing: 0.1em; text-transform: uppercase }
.food { width: 7rem; max-width: 100%; height: auto }
.name { color: inherit; font-family: var(--font-heading); font-weight: 700; line-height: 1.25; text-decoration: none }
a.name:hover { text-decoration: underline }
.description { max-width: 22rem; font-size: 0.85rem }

.versus {
  display: grid;
  place-items: center;
  align-self: center;
  width: 2.5rem;
  height: 2.5rem;
  border-radius: 50%;
  background: var(--sign-red);
  color: var(--sign-yellow);
  font-weight: 700;
}

.detailed .food { width: 11rem }
.detailed .name { font-size: clamp(1rem, 3vw, 1.5rem) }
