.paper {
  display: grid;
  gap: 10px;
  padding: 16px 18px;
  border-radius: 4px;
  background: linear-gradient(160deg, #f8f1df, #eadfc3);
  color: #2b2418;
  box-shadow: 0 8px 30px #0007;
}

@media (width < 960px) {
  .paper { gap: 4px; padding: 10px 14px }
}
