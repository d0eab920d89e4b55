.coach {
  display: grid;
  place-content: center;
  width: min(100%, 40rem);
  min-height: 2.6rem;
  margin: 0.25rem auto 0;
  padding: 0.25rem 1rem;
  border: 1px solid var(--line);
  border-radius: 1.3rem;
  background: var(--panel);
  font-size: 1rem;
  text-align: center;
  text-wrap: balance;
}

.first { border-color: transparent; background: #ffb42e; color: var(--night); font-weight: 600; }

@media (max-width: 40rem) {
  .coach { min-height: 3.75rem; }
}
