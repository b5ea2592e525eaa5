button { flex: 1 }

.stain {
  margin-top: 4px;
  color: var(--fault);
}
