.sign {
  position: relative;
  display: grid;
  gap: 0.6rem;
  padding: clamp(1.5rem, 4vw, 2.25rem) 1.25rem;
  border-radius: var(--radius);
  outline: 2px solid var(--sign-yellow);
  outline-offset: -0.5rem;
  background: var(--sign-red);
  color: white;
  text-align: center;
  print-color-adjust: exact;
}

h1 {
  margin: 0;
  padding-inline: 1.75rem;
  color: var(--sign-yellow);
  font-size: clamp(1.6rem, 5vw, 3rem);
  font-weight: 700;
  line-height: 1.15;
}

.lines { display: flex; flex-wrap: wrap; justify-content: center; gap: 0.25rem 1.5rem }
.lines p { display: flex; align-items: center; gap: 0.4rem; margin: 0 }
.lines:empty { display: none }
.sign button { position: absolute; inset: 0.75rem 0.75rem auto auto; color: white }
.sign button:hover { background: rgb(0 0 0 / 20%) }

@media print {
  .sign button { display: none }
}
