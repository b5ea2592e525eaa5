#stores {
  gap: 4px;
  padding-block: 10px 6px;
}

#stock, b { color: var(--gold) }

.vat {
  display: flex;
  align-items: center;
  justify-content: space-between;
  font-variant-numeric: tabular-nums;
}

small { color: var(--muted-foreground) }

/* It's away from the feed buttons, so that a slip on one of those doesn't land on it. */
#take-back { justify-self: start }

#notice.fault { color: var(--fault) }
