.rules { width: min(40rem, 100vw - 2rem) }
h2 { outline: none }
ol { display: grid; gap: 0.6rem; margin: 0.8rem 0; padding: 0; list-style: none }
strong { color: var(--gold) }
h3 { margin: 1rem 0 0.2rem }
