.ladder {
  --width: clamp(4rem, 12vw, 6rem);
  --clearance: clamp(2.75rem, 9vw, 8.5rem);
  position: fixed;
  z-index: 2;
  width: var(--width);
  translate: var(--clearance);
  pointer-events: none;
}

.ladder.seated { position: absolute; }
.ladder.leftward { translate: calc(-1 * (var(--width) + var(--clearance))); }

.rung {
  position: absolute;
  display: flex;
  align-items: center;
  width: 100%;
  gap: 0.15rem;
  padding: 0 0.2rem;
  translate: 0 -50%;
  background: #070a1426;
  font: 0.8rem/1 var(--font-heading);
}

/* The fans show through a rung, so its note and its bar each have a little dark of their own. */
.rung b { flex: 0 0 1.3rem; border-radius: 4px; background: var(--night); text-align: center; }
.rung i { height: 8px; border-radius: 2px; background: currentColor; box-shadow: 0 0 0 1px var(--night); }

.rung.current { z-index: 1; border-radius: 4px; background: currentColor; scale: 1.12; }
.rung.current > * { color: var(--night); }
.rung.current b { background: none; }
