/* A disabled button would swallow the click that hands the keys back. */
.hands-keys-back :global(:disabled) { pointer-events: none; }
