.shelf { margin-top: 30px; padding-top: 14px; border-top: 2px solid var(--ink); font-family: var(--font-serif) }
p { margin: 2px 0 8px; color: var(--soft-ink) }
ul { display: flex; flex-wrap: wrap; gap: 6px 24px; margin: 0; padding: 0; list-style: none }
li { margin: 0 }
a { color: var(--red); font-weight: 700 }
