.records { width: 100%; max-width: 42rem; margin-inline: auto }
.dish { display: flex; align-items: center; gap: 0.75rem; padding-block: 0.35rem; white-space: normal }
.words { display: grid; gap: 0.15rem }
.words a { font-weight: 600 }
