.tasters { display: grid; gap: 0.75rem; min-width: 0; overflow-x: clip }
