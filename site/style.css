@import "stet/look";

/* This is --amber, written out since the build needs its value. */
@palette { color: #ffb42e; gray: cool }

:root {
  --night: #070a14;
  --panel: #101627;
  --line: #232c47;
  --amber: #ffb42e;
  --pale-amber: #ffcf70;
  --font-heading: "Avenir Next Condensed", "Bahnschrift", "Roboto Condensed", "Arial Narrow",
    "Liberation Sans Narrow", sans-serif-condensed, sans-serif;
}

body { background: var(--night); }

.page {
  display: grid;
  grid-template: auto 1fr / minmax(0, 1fr);
  gap: 0.5rem;
  min-height: 100dvh;
  overflow-x: clip;
  padding: 0.75rem 1.25rem;
  background: radial-gradient(70% 75% at 38% 50%, #17203f, var(--night));
}

h1 {
  margin: 0 0.75rem 0 0;
  font: italic 800 1.75rem var(--font-heading);
  letter-spacing: 0.02em;
  text-transform: uppercase;
}

.segmented { background: var(--line); }
.segmented [aria-pressed="true"] { background: var(--night); color: var(--pale-amber); }
.tools { --gap: 0.125rem; }

aside { display: grid; gap: 0.75rem; }

.panel {
  display: grid;
  gap: 0.5rem;
  padding: 0.8rem 1rem;
  border: 1px solid var(--line);
  border-radius: 12px;
  background: var(--panel);
  font-variant-numeric: tabular-nums;
}

.panel :is(h2, dt) {
  margin: 0;
  color: var(--muted-foreground);
  font: 700 0.85rem var(--font-heading);
  letter-spacing: 0.12em;
  text-transform: uppercase;
}

/* From this width up, the stadium's size leaves room for just one row of the header. */
@media (width >= 36rem) {
  h1 { font-size: min(1.75rem, 12vw - 3.4rem); }
}

/* Where there's no room for the tools' words, screen readers still get them. */
@media (width <= 70rem) {
  .tools button { position: relative; padding-inline: 0.6rem; }
  .tools .label { position: absolute; width: 1px; height: 1px; overflow: hidden; clip-path: inset(50%); }
}

/* The rest of this sheet places the stadium, the coach, a winner's chant and the panels. No other
   sheet does. Where two of these rules disagree, the later one wins.

   A window is *narrow* up to 56rem wide, and *short* up to 27rem high. Under 36rem wide, there's no
   room for anything beside the stadium.

   To begin with, they're all in one column. */
main {
  display: grid;
  grid-template-columns: minmax(0, 1fr);
  gap: 1.25rem;
  align-items: center;
  align-content: start;
}

/* The stadium is as large as fits in the window, under the header and over the coach's line. It's
   sticky so that panels which are taller than the window don't center it out of view. */
.stage {
  position: sticky;
  bottom: 0.75rem;
  display: flex;
  flex-direction: column;
  row-gap: 0.25rem;
  justify-self: center;
  width: min(100%, max(24rem, (100dvh - 8.25rem - var(--chant-height, 0rem)) * 1.3));
}

.coach { align-self: center; min-height: 2.6rem; padding: 0.25rem 1.25rem; font-size: 1rem; }

/* A window that's neither narrow nor short has the panels at its side, with the chant on top. */
@media (width > 56rem) and (height > 27rem) {
  main { grid-template-columns: minmax(0, 1fr) 20rem; align-content: normal; }
  .won { grid-template-rows: auto auto; align-content: center; row-gap: 0.75rem; }
  .won .stage { grid-row: span 2; }
  .won .chant { align-self: end; }
  .won aside { align-self: start; }
}

/* In a narrow one the chant goes under the stadium and the coach, which leave room for it. */
@media (width <= 56rem) {
  .page { padding: 0.75rem 0.5rem; }
  main { gap: 0.5rem; }
  .won { --chant-height: 8.75rem; }
}

/* On a phone the coach goes above the stadium, where the singer's hand doesn't cover it. */
@media (width <= 40rem) {
  .stage { flex-direction: column-reverse; row-gap: 0.5rem; }
  .coach { flex: 0 0 3.75rem; width: 100%; font-size: 0.9rem; }
}

/* The header and the coach are taller here. */
@media (width < 36rem) {
  .won { --chant-height: 13.75rem; }
}

/* The coach goes beside the stadium in a short window. After a win it also does in a narrow one of
   up to 38rem high, where the chant would leave the stadium too little. */
@media (width >= 36rem) and (height <= 27rem), (36rem <= width <= 56rem) and (height <= 38rem) {
  /* These columns take effect on whichever of the two is the stadium's grid. */
  .stage, .won {
    --tall-coach: 6rem;
    grid-template-columns: minmax(24rem, calc((100dvh - 4.5rem) * 1.3)) minmax(10rem, 18rem);
    column-gap: 1rem;
    justify-content: center;
  }

  /* Before a win that's the stage, which is a grid only if the window is short. */
  @media (height <= 27rem) {
    .stage { display: grid; align-items: center; width: 100%; }
    .coach { min-height: var(--tall-coach); }
  }

  /* After one it's all of <main>, so that the chant can share the coach's column. */
  .won { row-gap: 0.4rem; }
  .won .stage { display: contents; }
  .won .covered { grid-row: span 2; }
  .won .coach { align-self: end; min-height: var(--tall-coach); padding-inline: 0.5rem; }
  .won .chant { align-self: start; }
  .won aside { grid-column: span 2; }
}
