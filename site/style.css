@import "stet/look";

/* This is --amber, written out since the build needs its value. */
@palette { color: #ffb42e; gray: cool }

:root {
  --night: #070a14;
  --panel: #101627;
  --line: #232c47;
  --amber: #ffb42e;
  --pale-amber: #ffcf70;
  --font-heading: "Avenir Next Condensed", "Bahnschrift", "Roboto Condensed", "Arial Narrow",
    "Liberation Sans Narrow", sans-serif-condensed, sans-serif;
}

body { background: var(--night); }

.page {
  display: grid;
  grid-template: auto 1fr / minmax(0, 1fr);
  gap: 0.5rem;
  min-height: 100dvh;
  overflow-x: clip;
  padding: 0.75rem 1.25rem;
  background: radial-gradient(70% 75% at 38% 50%, #17203f, var(--night));
}

h1 {
  margin: 0 0.75rem 0 0;
  font: italic 800 1.75rem var(--font-heading);
  letter-spacing: 0.02em;
  text-transform: uppercase;
}

.segmented { background: var(--line); }
.segmented [aria-pressed="true"] { background: var(--night); color: var(--pale-amber); }
.tools { --gap: 0.125rem; }

main {
  display: grid;
  grid-template-columns: minmax(0, 1fr) 20rem;
  gap: 1.25rem;
  align-items: center;
}

/* The stadium is as large as fits in the window, under the header and over the coach's line. It's
   sticky so that panels which are taller than the window don't center it out of view. */
.stage {
  position: sticky;
  bottom: 0.75rem;
  display: flex;
  flex-direction: column;
  justify-self: center;
  width: min(100%, max(24rem, (100dvh - 8.25rem - var(--chant-height, 0rem)) * 1.3));
}

aside { display: grid; gap: 0.75rem; }

.panel {
  display: grid;
  gap: 0.5rem;
  padding: 0.8rem 1rem;
  border: 1px solid var(--line);
  border-radius: 12px;
  background: var(--panel);
  font-variant-numeric: tabular-nums;
}

.panel :is(h2, dt) {
  margin: 0;
  color: var(--muted-foreground);
  font: 700 0.85rem var(--font-heading);
  letter-spacing: 0.12em;
  text-transform: uppercase;
}

@media (max-width: 56rem) {
  .page { padding: 0.75rem 0.5rem; }
  main { grid-template-columns: minmax(0, 1fr); align-content: start; gap: 0.5rem; }
}

/* From this width up, the stadium's size leaves room for just one row of the header. */
@media (min-width: 36rem) {
  h1 { font-size: min(1.75rem, 12vw - 3.4rem); }
}

/* On a phone on its side, the stadium takes all the height, and the coach goes beside it. */
@media (max-height: 27rem) and (min-width: 36rem) {
  main { grid-template-columns: minmax(0, 1fr); align-content: start; }

  .stage {
    display: grid;
    grid-template-columns: minmax(24rem, calc((100dvh - 4.5rem) * 1.3)) minmax(10rem, 18rem);
    gap: 1rem;
    justify-content: center;
    align-items: center;
    width: 100%;
  }
}

/* A winner's chant goes at the top of the panels, where there's a column of them. */
@media (width > 56rem) and (height > 27rem) {
  .won { grid-template-rows: auto auto; align-content: center; row-gap: 0.75rem; }
  .won .stage { grid-row: span 2; }
  .won .chant { align-self: end; }
  .won aside { align-self: start; }
}

/* In a narrower window it goes under the stadium and the coach, which leave room for it. */
@media (max-width: 56rem) {
  .won { --chant-height: 8.75rem; }
}

/* The header and the coach are taller here. */
@media (width < 36rem) {
  .won { --chant-height: 13.75rem; }
}

/* Where that would leave too little, it shares a column with the coach beside the stadium. */
@media (width >= 36rem) and (height <= 27rem), (36rem <= width <= 56rem) and (height <= 38rem) {
  .won {
    grid-template-columns: minmax(24rem, calc((100dvh - 4.5rem) * 1.3)) minmax(10rem, 18rem);
    gap: 0.4rem 1rem;
    justify-content: center;
  }

  .won .stage { display: contents; }
  .won .covered { grid-row: span 2; }

  .won .coach {
    order: 0;
    align-self: end;
    width: 100%;
    height: auto;
    min-height: 6rem;
    margin: 0;
    padding-inline: 0.5rem;
  }

  .won .chant { align-self: start; }
  .won aside { grid-column: span 2; }
}

/* Where there's no room for the tools' words, screen readers still get them. */
@media (max-width: 70rem) {
  .tools button { position: relative; padding-inline: 0.6rem; }
  .tools .label { position: absolute; width: 1px; height: 1px; overflow: hidden; clip-path: inset(50%); }
}
