.stadium {
  position: relative;
  width: 100%;
  aspect-ratio: 1040 / 800;
  user-select: none;
  -webkit-user-select: none;
}

.stadium > :global(svg),
.stadium > :global(canvas) {
  position: absolute;
  inset: 0;
  width: 100%;
  height: 100%;
}

.stadium > :global(.glow) { filter: blur(10px); }
