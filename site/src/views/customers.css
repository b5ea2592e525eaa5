#customers {
  display: grid;
  grid-template-columns: 1fr 1fr;
  gap: 5px;
}

button {
  display: grid;
  grid-template-columns: auto 1fr;
  align-content: center;
  justify-items: start;
  gap: 1px 6px;
  height: 46px;
  padding: 0 8px;
  border: 1px solid #b9a67c;
  background: none;
  color: inherit;
  line-height: 1.2;

  /* The look dims whatever is disabled, but a swatch has to keep its true color. */
  opacity: 1;
}

button:disabled { border-color: #b9a67c66 }

button[aria-pressed="true"] {
  border-color: #2b3b66;
  background: #fffaf0;
  box-shadow: inset 0 0 0 1px #2b3b66;
}

small {
  grid-column: 1 / -1;
  color: #54482f;
  font-size: 0.78rem;
}
