.profile { display: flex; flex-wrap: wrap; align-items: center; gap: 1.5rem }
.profile > div { flex: 999 1 16rem }

.portrait {
  flex: 1 1 16rem;
  height: 12rem;
  padding: 1rem;
  border-radius: var(--radius);
  background: var(--counter);
}

.stats dd { font-size: clamp(1.25rem, 3vw, 1.75rem) }
