section {
  display: grid;
  gap: 4px;
}

.segmented { display: flex }
button { flex: 1 }
button[aria-pressed="true"] { color: var(--gold) }

p {
  color: #c3cadb;
  font-size: 0.85rem;
  text-align: center;
}
