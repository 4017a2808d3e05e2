.meanwhile { display: grid; gap: 4px; font: italic 15px / 1.4 var(--font-serif) }
h2 { color: var(--soft-ink); font: 700 11px var(--font-sans); letter-spacing: 0.08em; text-transform: uppercase }
ul { margin: 0; padding: 0; list-style: none }
li { position: relative; margin: 0; padding-left: 16px }
li::before { position: absolute; top: 6px; left: 0; width: 9px; height: 9px; border-radius: 50%; background: var(--thread); content: "" }
details { margin: 0; padding: 0; border: 0 }
summary { width: fit-content; padding: 0; color: var(--soft-ink); font-weight: 400; cursor: pointer }

@media (forced-colors: active) {
  li::before { forced-color-adjust: none }
}
