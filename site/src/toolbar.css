.toolbar { display: contents; }

/* A disabled button would swallow the click that hands the keys back. */
.toolbar :global(:disabled) { pointer-events: none; }
