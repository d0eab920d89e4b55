.covered { position: relative; }
.start { display: none; }

@media (pointer: coarse) {
  .start {
    position: absolute;
    inset: 0;
    display: grid;
    place-content: center;
    width: 100%;
    height: 100%;
    background: radial-gradient(closest-side, #070a14b0, transparent);
    -webkit-tap-highlight-color: transparent;
    user-select: none;
    -webkit-user-select: none;
  }
}

span {
  padding: 0.6rem 1.5rem;
  border-radius: 2rem;
  background: white;
  color: var(--night);
  font: 800 1.4rem var(--font-heading);
}
