.ballot { display: grid; grid-template-columns: 1fr 1fr; gap: 0.75rem }

.ballot button {
  height: auto;
  min-width: 0;
  min-height: 4rem;
  overflow-x: clip;
  font-size: 1rem;
  font-weight: 600;
  white-space: normal;
}

.ballot button[aria-pressed=true] { border: 2px solid var(--primary); background: var(--counter); color: var(--primary-text) }
