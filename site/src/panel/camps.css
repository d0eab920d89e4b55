.camps {
  display: grid;
  grid-template-columns: repeat(12, minmax(0, 1fr));
  gap: 3px;
  height: calc(76px + 2.4rem);
  margin: 0;
  padding: 0;
  list-style: none;
}

li { display: flex; flex-direction: column-reverse; gap: 3px; margin: 0; text-align: center; }
li b { border-radius: 4px; font: 700 0.85rem/1.3rem var(--font-heading); }
li i { min-height: 2px; border-radius: 3px 3px 1px 1px; background: currentColor; }
li small { color: var(--foreground); font: 0.8rem/1.1rem var(--font-heading); }

.yours b { background: currentColor; }
.yours span { color: var(--night); }
.nobody small { color: var(--muted-foreground); }

.sum { display: grid; color: var(--muted-foreground); font-size: 0.8rem; text-align: center; }
.sum p { grid-area: 1 / 1; margin: 0; text-wrap: balance; }
.sum .spacer { visibility: hidden; }
.sum span { white-space: nowrap; }

/* Every figure is as wide as any other, so the line wraps in the same places as they change. */
.sum b { display: inline-block; min-width: 3ch; color: var(--foreground); text-align: end; }

/* The notes' colors need their dark behind them, which a light theme would take away. */
@media (forced-colors: active) {
  .camps {
    forced-color-adjust: none;
    border-radius: 2px;
    background: var(--panel);
    box-shadow: 0 0 0 4px var(--panel);
  }
}
