.bar { display: grid; grid-template-columns: 1fr auto; gap: 0.25rem 1rem }
.track { grid-column: 1 / -1; height: 0.9rem; overflow: hidden; border-radius: 1rem; background: var(--counter) }
.fill { height: 100%; border-radius: inherit; background: var(--muted-foreground) }
.winner .fill { background: var(--primary) }
