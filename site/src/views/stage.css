canvas {
  position: absolute;
  inset: 0;
  width: 100%;
  height: 100%;
  cursor: grab;
  touch-action: none;

  /* The picture fades toward its top, where there are words over it. */
  mask-image: linear-gradient(#0002 1rem, #000 6.5rem);
}

canvas:active { cursor: grabbing }
