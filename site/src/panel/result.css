section.result { border-color: #ffb42e; box-shadow: 0 0 2rem #ffb42e30; }
section.result h2 { color: #ffcf70; font-size: 1.15rem; }
p { margin: 0; }
