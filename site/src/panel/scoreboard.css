dl.scoreboard { grid-auto-flow: column; grid-auto-columns: 1fr; margin: 0; text-align: center; }

dd {
  margin: 0;
  color: var(--pale-amber);
  font: 700 2.1rem/1.15 var(--font-heading);
  font-variant-numeric: tabular-nums;
  text-shadow: 0 0 14px color-mix(in srgb, var(--amber) 40%, transparent);
}

small { color: var(--muted-foreground); font-size: 1.1rem; text-shadow: none; }
