.paper {
  display: grid;
  gap: 10px;
  padding: 16px 18px;
  border-radius: 4px;
  background: linear-gradient(160deg, #f8f1df, #eadfc3);
  color: #2b2418;
  box-shadow: 0 8px 30px #0007;
}

h2 {
  display: flex;
  align-items: center;
  gap: 10px;
  font-size: 1.5rem;
}

.paper.day {
  gap: 4px;
  padding: 10px 12px 6px;
}

h3 {
  margin-top: 2px;
  font-size: 1rem;
}

.day li { min-height: 1.6em }

blockquote {
  margin: 0;
  padding: 0;
  border: 0;
  color: inherit;
  font: italic 1.05rem/1.3 var(--font-heading);
}

cite {
  display: block;
  margin-top: 2px;
  color: #665738;
  font-size: 0.92rem;
  font-style: normal;
  text-align: end;
}

.advice {
  color: #54482f;
  font-size: 0.82rem;
}

ul {
  margin: 0;
  padding: 0;
  list-style: none;
}

li {
  display: flex;
  align-items: center;
  gap: 7px;
  min-height: 1.9em;
  margin: 0;
  border-top: 1px solid #b9a67c66;
  line-height: 1.2;
}

li:first-child { font-weight: 600 }

.for-seal::before {
  content: "";
  width: 0.8em;
  height: 0.8em;
  border: 3px double #a97a25;
  border-radius: 50%;
}

b {
  margin-inline-start: auto;
  color: #a52a16;
  font-variant-numeric: tabular-nums;
}

b.met { color: #28622a }

@media (width < 960px) {
  .paper { gap: 4px; padding: 10px 14px }
  h2 { font-size: 1.2rem }
  li { min-height: 1.6em }
}
