.stadium {
  position: relative;
  width: 100%;
  aspect-ratio: 1040 / 800;
  outline: none;
  cursor: pointer;
  touch-action: none;
  -webkit-tap-highlight-color: transparent;
  user-select: none;
  -webkit-user-select: none;
}

.stadium > :global(svg),
.stadium > :global(canvas) {
  position: absolute;
  inset: 0;
  width: 100%;
  height: 100%;
  overflow: visible;
}

/* The keys move the leader, so that's where the focus shows. */
.stadium:focus-visible :global(.earshot) { stroke-opacity: 0.9; stroke-width: 2.5; }

/* The ladder keeps its colors, and the stands' names keep the dark that they're written on. */
@media (forced-colors: active) {
  .stadium { forced-color-adjust: none; border-radius: 12px; background: var(--night); }
}
