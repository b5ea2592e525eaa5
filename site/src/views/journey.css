ol {
  display: flex;
  overflow-x: auto;
  scrollbar-width: thin;
  gap: 3px;
  margin: 0;
  padding: 0;
  list-style: none;
}

li {
  display: grid;
  flex-shrink: 0;
  place-content: center;
  height: 40px;
  margin: 0;
  padding: 0 7px;
  border-radius: 5px;
  background: linear-gradient(90deg, #41603f, #27497d 55%);
  color: #f6f2e4;
  font-size: 0.8rem;
  line-height: 1.2;
  text-align: center;
  white-space: nowrap;
}

small {
  color: inherit;
  font-size: 0.72rem;
  opacity: 0.85;
}

.dip { background: #5d6a1c }
.rinse { background: #2b6570 }

.nothing {
  flex: 1;
  background: var(--panel);
  color: var(--muted-foreground);
}
