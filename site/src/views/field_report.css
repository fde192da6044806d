.report { display: grid; gap: 0.4em; margin: 0; padding: 0; list-style: none }
li { margin: 0 }
b { color: var(--good); font-weight: 600 }
