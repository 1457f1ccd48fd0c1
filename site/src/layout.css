nav a { position: relative }

.waiting {
  min-width: 1.5em;
  border-radius: 1em;
  background: var(--sign-red);
  color: white;
  font-size: 0.75rem;
  font-weight: 700;
  line-height: 1.5;
  text-align: center;
}

@media (width < 48rem) {
  .waiting { position: absolute; top: 0.15rem; left: calc(50% + 0.5rem) }
}
