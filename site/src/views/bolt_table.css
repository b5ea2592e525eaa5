canvas {
  width: 100%;
  aspect-ratio: 900 / 150;
  border-radius: 8px;
  box-shadow: 0 8px 30px #0007;
  cursor: default;

  /* The look dims whatever is disabled, but the swatch has to keep its true color. */
  opacity: 1;
}

canvas[aria-disabled="false"] {
  cursor: crosshair;
  touch-action: pan-y;
}
