ul {
  margin: 0;
  padding: 0;
  list-style: none;
}

li {
  display: flex;
  align-items: center;
  gap: 7px;
  min-height: 1.9em;
  margin: 0;
  border-top: 1px solid #b9a67c66;
  line-height: 1.2;
}

.compact li { min-height: 1.6em }

li:first-child { font-weight: 600 }

.for-seal::before {
  content: "";
  width: 0.8em;
  height: 0.8em;
  border: 3px double #a97a25;
  border-radius: 50%;
}

b {
  margin-inline-start: auto;
  color: #a52a16;
  font-variant-numeric: tabular-nums;
}

b.met { color: #28622a }

@media (width < 960px) {
  li { min-height: 1.6em }
}
