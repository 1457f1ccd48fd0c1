.open { display: grid; grid-template-columns: repeat(auto-fill, minmax(min(24rem, 100%), 1fr)); gap: 1.25rem }
.open a { justify-content: space-between; padding: 0.75rem; color: inherit; text-decoration: none }
.open a:hover { border-color: var(--primary) }
