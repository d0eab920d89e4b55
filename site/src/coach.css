.coach {
  position: relative;
  z-index: 3;
  display: grid;
  place-content: center;
  width: fit-content;
  min-height: 2.6rem;
  margin: 0.25rem auto 0;
  padding: 0.25rem 1.25rem;
  border: 1px solid var(--line);
  border-radius: 1.3rem;
  background: var(--panel);
  font-size: 1rem;
  text-align: center;
  text-wrap: balance;
}

.first { border-color: transparent; background: var(--amber); color: var(--night); font-weight: 600; }

/* On a phone it goes above the stadium, where the singer's hand doesn't cover it. */
@media (max-width: 40rem) {
  .coach { order: -1; width: 100%; height: 3.75rem; margin: 0 0 0.5rem; font-size: 0.9rem; }
}

/* On a phone on its side, style.css gives it a column beside the stadium. */
@media (max-height: 27rem) and (min-width: 36rem) {
  .coach { order: 0; width: 100%; height: auto; min-height: 6rem; margin: 0; }
}
