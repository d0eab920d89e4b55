section.chant { position: relative; z-index: 3; gap: 0.4rem; padding: 0.6rem; }

.notes {
  display: grid;
  grid-template-columns: repeat(auto-fit, minmax(1.5rem, 1fr));
  gap: 3px;
  margin: 0;
  padding: 0;
  list-style: none;
}

li { margin: 0; border-radius: 5px; font: 700 0.95rem/1.75rem var(--font-heading); text-align: center; }
.note { background: currentColor; }
.note b { color: var(--night); }
.blank { height: 1.75rem; border: 1px dashed #3b4668; }
.rest { background: var(--line); font-size: 0.75rem; }
[aria-current="true"] { z-index: 1; outline: 2px solid white; outline-offset: 1px; translate: 0 -3px; }

.state { display: flex; gap: 0.5rem; align-items: center; margin: 0; white-space: nowrap; }
.state span { min-width: 4.75rem; }
progress { flex: 1; width: 0; accent-color: currentColor; }
progress::-webkit-progress-value { background: currentColor; transition: none; }
progress::-moz-progress-bar { background: currentColor; }

strong { flex: auto; color: var(--pale-amber); font: italic 800 1.2rem/1 var(--font-heading); }

.buttons { display: flex; gap: 0.4rem; align-items: center; }
button { flex: auto; padding-inline: 0.2rem; font-size: 0.875rem; }

@media (forced-colors: active) {
  .note, progress { forced-color-adjust: none; }
  [aria-current="true"] { outline-color: CanvasText; }
}
