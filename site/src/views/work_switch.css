section {
  display: grid;
  gap: 4px;
}

.segmented {
  display: flex;
  background: var(--panel);
}

.segmented button { flex: 1 }

button[aria-pressed="true"] {
  background: #2b3b66;
  color: var(--gold);
}

.record {
  display: flex;
  align-items: center;
  justify-content: space-between;
}

.record button {
  padding-inline: 8px;
  background: #2b3b66;
}

p {
  color: #c3cadb;
  font-size: 0.8rem;
}
