.lap { fill: none; stroke-width: 6; stroke-linecap: round; }

/* The winner is usually still dragging, so this goes over the ladder. */
.celebration { z-index: 4; pointer-events: none; }

.headline {
  fill: white;
  stroke: var(--night);
  stroke-width: 14;
  stroke-linejoin: round;
  paint-order: stroke;
  font: italic 800 76px var(--font-heading);
  text-anchor: middle;
  dominant-baseline: central;
  text-transform: uppercase;
}

.headline, .confetti { opacity: 0; }

@media (prefers-reduced-motion: no-preference) {
  .headline { animation: announce 5s ease-out; }
  .confetti { animation: burst 3s cubic-bezier(0.1, 0.7, 0.3, 1); }
}

@keyframes announce {
  0% { scale: 0.4; }
  8%, 85% { scale: 1; opacity: 1; }
}

@keyframes burst {
  0%, 80% { opacity: 1; }
  100% { translate: 480px; rotate: 900deg; }
}
