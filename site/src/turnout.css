.voters { display: flex; flex-wrap: wrap; gap: 0.5rem; padding: 0; list-style: none }

.voters li {
  display: flex;
  align-items: center;
  gap: 0.5rem;
  margin: 0;
  padding: 0.25rem 0.75rem 0.25rem 0.25rem;
  border: 1px solid var(--border);
  border-radius: 2rem;
}

.voters .awaited { border-style: dashed; color: var(--muted-foreground); filter: grayscale(1) }
.voted .mark { color: var(--success) }
