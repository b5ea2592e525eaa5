/* A finger on the picture threads, and can't scroll. So it leaves 64 pixels of the screen free, at
   its sides or else above and below: 44 to swipe from, and 20 because a browser gives the picture
   any touch that lands near it. It's also short enough to be seen whole, under a line of advice.
   Unlike dvh, svh doesn't change as a phone's address bar slides away. */
.dye-house {
  --free-at-sides: calc(100vw - 2 * 64px);
  --free-above-and-below: calc((100svh - 2 * 64px) * var(--dye-house-shape));
  --seen-whole: calc((100svh - 56px) * var(--dye-house-shape));

  position: relative;
  justify-self: center;
  width: min(100%, var(--seen-whole), max(var(--free-at-sides), var(--free-above-and-below)));
  aspect-ratio: var(--dye-house-shape);
  overflow: hidden;
  border-radius: 8px;
  box-shadow: 0 8px 30px #0007;
}

canvas {
  position: absolute;
  inset: 0;
  width: 100%;
  height: 100%;
  touch-action: none;
  user-select: none;
}
