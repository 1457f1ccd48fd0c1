.ballot { display: grid; grid-template-columns: 1fr 1fr; gap: 0.75rem }

.ballot button {
  height: auto;
  min-width: 0;
  min-height: 4rem;
  overflow-x: clip;
  font-size: 1rem;
  font-weight: 600;
  white-space: normal;
}

.ballot button[aria-pressed=true] { border: 2px solid var(--primary); background: var(--counter); color: var(--primary-text) }

.voters { display: flex; flex-wrap: wrap; gap: 0.5rem; padding: 0; list-style: none }

.voters li {
  display: flex;
  align-items: center;
  gap: 0.5rem;
  margin: 0;
  padding: 0.25rem 0.75rem 0.25rem 0.25rem;
  border: 1px solid var(--border);
  border-radius: 2rem;
}

.voters .awaited { border-style: dashed; color: var(--muted-foreground); filter: grayscale(1) }
.voted .mark { color: var(--success) }
