.test, p {
  display: flex;
  align-items: center;
  justify-content: space-between;
  gap: 6px;
}

.test { height: 34px }

p {
  font-size: 0.75rem;
  line-height: 1.2;
  text-align: center;
}

b {
  display: block;
  color: var(--gold);
  font-size: 0.95rem;
}

.cloth {
  display: flex;
  font-size: 30px;
}
