.readout {
  display: flex;
  align-items: baseline;
  gap: 8px;
  font-variant-numeric: tabular-nums;
}

#pace, #job b { color: var(--gold) }

#estimate {
  margin-inline-start: auto;
  color: var(--muted-foreground);
}

#estimate.late { color: var(--fault) }

input { width: 100% }

.buttons {
  display: flex;
  gap: 8px;
}

button {
  flex: auto;
  height: 40px;
}

button.run {
  border: 0;
  background: var(--gold);
  color: #231a08;
  font-size: 1rem;
  font-weight: 600;
}

.run:hover:enabled { background: #f7da96 }
