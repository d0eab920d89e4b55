polyline { fill: none; stroke-width: 6; stroke-linecap: round; }
.rail { stroke: #222b45; }
.filled { stroke: currentColor; opacity: 0.7; transition: stroke-dasharray 0.2s, stroke-width 0.3s; }
.carried .filled { opacity: 1; stroke-width: 10; }

/* A dash of no length would still be drawn, as a dot. */
.hushed .filled { visibility: hidden; }

text {
  fill: #8d99bb;
  font: 700 17px var(--font-heading);
  letter-spacing: 0.1em;
  text-anchor: middle;
  text-transform: uppercase;
}

tspan { fill: currentColor; }
.carried text { fill: white; }

@media (width <= 36rem) {
  text { font-size: 25px; }
}
