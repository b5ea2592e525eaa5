.dye-house {
  position: relative;
  aspect-ratio: 900 / 480;
  overflow: hidden;
  border-radius: 8px;
  box-shadow: 0 8px 30px #0007;
}

canvas {
  position: absolute;
  inset: 0;
  width: 100%;
  height: 100%;
  touch-action: none;
  user-select: none;
}
