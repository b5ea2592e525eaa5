.readout {
  display: flex;
  align-items: baseline;
  gap: 8px;
  font-variant-numeric: tabular-nums;
}

#pace { color: var(--gold) }

#estimate {
  margin-inline-start: auto;
  color: var(--muted-foreground);
}

#estimate.late { color: var(--fault) }

input {
  width: 100%;
  accent-color: var(--gold);
}
