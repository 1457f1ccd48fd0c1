.board {
  display: grid;
  grid-template-columns: repeat(auto-fill, minmax(min(19rem, 100%), 1fr));
  gap: 1.25rem;
  padding: 0;
  list-style: none;
}

.dish {
  display: flex;
  flex-direction: column;
  margin: 0;
  overflow: hidden;
  border: 1px solid var(--border);
  border-radius: var(--radius);
  background: var(--card);
  break-inside: avoid;
}

.plate { position: relative; display: grid; place-items: center; padding: 0.5rem; background: var(--counter) }
.food { width: 11rem; height: auto }

.place {
  position: absolute;
  inset: 0.75rem auto auto 0.75rem;
  display: grid;
  place-items: center;
  width: 2em;
  height: 2em;
  border-radius: 50%;
  background: var(--sign-red);
  color: var(--sign-yellow);
  font-size: 1.1rem;
  font-weight: 700;
}

.words { display: flex; flex: 1; flex-direction: column; gap: 0.5rem; min-width: 0; padding: 1rem }
.title { display: flex; align-items: baseline; justify-content: space-between; gap: 0.75rem }

/* The padding keeps the clip away from the last letter and the focus ring. */
.title h2 { min-width: 0; margin: 0 -0.25rem; padding-inline: 0.25rem; overflow-x: clip; font-size: 1.15rem }
.price { color: var(--primary-text); font-size: 1.2rem; font-weight: 700; white-space: nowrap }
.title a { color: inherit; font-weight: inherit; text-decoration: none }
.title a:hover { text-decoration: underline }
.description { flex: 1; margin: 0 }

.record {
  display: flex;
  flex-wrap: wrap;
  align-items: center;
  gap: 0.5rem;
  padding-top: 0.75rem;
  border-top: 1px dashed var(--border);
}

.facts { display: grid; flex: 1 1 11rem; gap: 0.35rem; font-size: 0.85rem }

.house-rule { margin: 1.5rem auto 0; text-align: center; text-wrap: balance }

@media print {
  .record :global(.button) { display: none }
}

@media (width < 40rem) {
  .board { gap: 0.75rem }
  .dish { flex-direction: row }
  .food { width: 5rem }
  .place { inset: 0.5rem auto auto 0.5rem; font-size: 0.85rem }
  .words { padding: 0.75rem }
  .title h2, .price { font-size: 1rem }
}
