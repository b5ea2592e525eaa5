/* With the tag's name, this outranks paper.css on every screen. */
section.day {
  gap: 4px;
  padding: 10px 12px 6px;
}

h3 {
  margin-top: 2px;
  font-size: 1rem;
}
