#stores { gap: 4px }
#stock, b { color: var(--gold) }

.vat {
  display: flex;
  align-items: center;
  justify-content: space-between;
  font-variant-numeric: tabular-nums;
}

small {
  display: block;
  color: var(--muted-foreground);
}

span { line-height: 1.2 }

#notice { color: var(--fault) }
