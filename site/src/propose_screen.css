.proposal { display: grid; align-items: start; gap: 1.5rem; margin-top: 1.5rem }

@media (width >= 56rem) {
  .proposal { grid-template-columns: 2fr 3fr }
}

.incumbents { display: grid; gap: 0.5rem }

.incumbents label {
  display: flex;
  align-items: center;
  gap: 0.75rem;
  padding: 0.6rem 0.75rem;
  border: 1px solid var(--border);
  border-radius: var(--radius);
  background: var(--card);
}

.incumbents label:has(:checked) { border-color: var(--primary); background: var(--counter) }
.incumbents label:has(:disabled) { border-style: dashed; opacity: 1 }
.words { display: grid; gap: 0.15rem }
