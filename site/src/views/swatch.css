.swatch {
  display: inline-block;
  flex: none;
  width: 1.1em;
  height: 1.1em;
  border-radius: 3px;
  box-shadow: 0 0 0 1px #8894b088;
  vertical-align: -0.18em;
}
