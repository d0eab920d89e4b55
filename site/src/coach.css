/* Its place and its size depend on the window, and are in style.css. */
.coach {
  position: relative;
  z-index: 3;
  display: grid;
  place-content: center;
  margin: 0;
  border: 1px solid var(--line);
  border-radius: 1.3rem;
  background: var(--panel);
  text-align: center;
  text-wrap: balance;
}

.first { border-color: transparent; background: var(--amber); color: var(--night); font-weight: 600; }
