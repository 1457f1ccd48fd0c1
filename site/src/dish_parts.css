.thumbnail { flex: none; width: 3.25rem; height: auto }

.price-and-description { display: grid; gap: 1rem; align-items: start }

@media (width >= 40rem) {
  .price-and-description { grid-template-columns: 8rem 1fr }
}

.pictures { display: grid; grid-template-columns: repeat(5, 1fr); gap: 0.5rem; width: 100%; max-width: 30rem }
.choice { width: 100%; height: auto }

.pictures label {
  position: relative;
  display: block;
  padding: 0.25rem;
  border: 2px solid transparent;
  border-radius: var(--radius);
  background: var(--counter);
}

.pictures input { position: absolute; inset: 0; width: 100%; height: 100%; margin: 0; opacity: 0; cursor: pointer }
.pictures label:has(:checked) { border-color: var(--primary) }
.pictures label:has(:focus-visible) { outline: 2px solid var(--ring); outline-offset: 2px }
