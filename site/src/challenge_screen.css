blockquote {
  max-width: 48rem;
  margin: 1.25rem auto;
  padding: 0;
  font-family: var(--font-heading);
  font-size: 1rem;
  font-style: italic;
  text-align: center;
}
