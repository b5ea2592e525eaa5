#stores { gap: 4px }
#stock, b { color: var(--gold) }

.vat {
  display: flex;
  align-items: center;
  justify-content: space-between;
  font-variant-numeric: tabular-nums;
}
