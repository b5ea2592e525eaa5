#stores {
  gap: 4px;
  padding-block: 10px 6px;
}

#stock, b { color: var(--gold) }

.vat {
  display: flex;
  align-items: center;
  justify-content: space-between;
  font-variant-numeric: tabular-nums;
}

small { color: var(--muted-foreground) }

#notice { color: var(--fault) }
