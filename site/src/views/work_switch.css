section {
  display: grid;
  gap: 4px;
}

.segmented {
  display: flex;
  background: var(--panel);
}

button { flex: 1 }

button[aria-pressed="true"] {
  background: #2b3b66;
  color: var(--gold);
}

p {
  color: #c3cadb;
  font-size: 0.85rem;
  text-align: center;
}
