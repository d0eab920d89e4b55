.help { width: min(36rem, 100vw - 1.5rem); background: var(--panel); }
.help h2 { outline: none; }

dl { display: grid; grid-template-columns: auto 1fr; gap: 0.75rem 1rem; margin: 1rem 0 1.25rem; }
dt { color: var(--pale-amber); font: 700 1rem/1.3 var(--font-heading); text-transform: uppercase; }
dd { margin: 0; }
