h2 {
  display: flex;
  align-items: center;
  gap: 10px;
  font-size: 1.5rem;
}

blockquote {
  margin: 0;
  padding: 0;
  border: 0;
  color: inherit;
  font: italic 1.05rem/1.3 var(--font-heading);
}

cite {
  display: block;
  margin-top: 2px;
  color: #665738;
  font-size: 0.92rem;
  font-style: normal;
  text-align: end;
}

.advice {
  color: #54482f;
  font-size: 0.82rem;
}

@media (width < 960px) {
  h2 { font-size: 1.2rem }
}
