/* These keep a day's feed buttons still, as the top of keep_still.stet tells. */

.keep-still-panel { position: relative }

/* It lengthens the page, but isn't seen, and takes no room in its panel. */
#keep-still-spacer {
  position: absolute;
  top: 0;
  width: 1px;
  visibility: hidden;
  overflow-anchor: none;
}

/* For text that changes above the buttons, where a second line would move them. */
:global(.keep-still-line) {
  font-size: min(1em, 4.5vw);
  white-space: nowrap;
}

/* As the page changes, the browser holds still the first thing in sight, by the markup's order. In
   style.css's one column, that mustn't be the table, which comes before the buttons in the markup
   but is shown below them. A message would then push them up. */
@media (width < 960px) {
  :global(.keep-still-no-anchor) { overflow-anchor: none }
}
