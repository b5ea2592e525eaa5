.help {
  width: min(68rem, 100vw - 2rem);
  max-width: none;
  background: var(--panel);
}

h2 { outline: none }
p { margin: 0.7em 0 }
b { color: var(--gold) }
