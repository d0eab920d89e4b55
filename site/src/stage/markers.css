/* The earshot can spill over the page's buttons, and mustn't take their clicks. */
.earshot, .ripple { pointer-events: none; }

.backing { fill: var(--night); fill-opacity: 0.85; }
.face { fill: currentColor; }

text {
  fill: var(--night);
  font: 800 19px var(--font-heading);
  text-anchor: middle;
  dominant-baseline: central;
}

.gauge { fill: none; stroke: white; stroke-width: 3.5; rotate: -90deg; }

.megaphone { fill: var(--night); }
.loyal .face { fill: none; }
.loyal .megaphone { fill: currentColor; }
.silent .face { fill: currentColor; }
.silent .megaphone { fill: #d5dbec; }

.earshot {
  fill: none;
  stroke: white;
  stroke-opacity: 0.4;
  stroke-width: 1.5;
  stroke-dasharray: 2 8;
  stroke-linecap: round;
}

.ripple { fill: none; stroke: currentColor; stroke-width: 5; opacity: 0; }
.singing .earshot { fill: currentColor; fill-opacity: 0.08; }

@media (prefers-reduced-motion: no-preference) {
  .singing .ripple { animation: ripple 1.2s ease-out infinite; }
}

@keyframes ripple {
  from { scale: 0.2; opacity: 0.9; }
}
