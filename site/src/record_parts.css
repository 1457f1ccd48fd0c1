.standing, .defenses { display: inline-flex; align-items: center; gap: 0.5em; font-weight: 500 }

.score, .no-score {
  flex: none;
  min-width: 3.5rem;
  padding: 0.4rem 0.5rem;
  border-radius: 0.5rem;
  background: var(--counter);
  font-weight: 700;
  text-align: center;
}

.rivals { margin: 0 }
.upset { background: var(--sign-red); color: var(--sign-yellow) }
.results a { color: inherit; font-weight: inherit }
