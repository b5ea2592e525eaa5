h2 {
  display: flex;
  align-items: center;
  justify-content: space-between;
  font-size: 1.25rem;
}

p { color: #c3cadb }
