.coming-up { display: grid; gap: 6px }
header { display: flex; flex-wrap: wrap; gap: 2px 12px; align-items: baseline; justify-content: space-between; margin: 0 }
header p { color: var(--soft-ink); font-size: 12px }
.nothing { color: var(--soft-ink); font: italic 15px var(--font-serif) }

/* A shadow at the bottom shows that there are more. A patch that scrolls with the rows covers it at the end. */
.entries {
  --row: 27px;
  display: block;
  max-height: 230px;
  overflow-y: auto;
  border: 2px solid var(--ink);
  background:
    linear-gradient(var(--snow), var(--snow)) bottom / 100% 16px no-repeat local,
    linear-gradient(transparent, #22263b59) bottom / 100% 16px no-repeat var(--snow);
}

.entry {
  display: grid;
  grid-template-columns: 11px minmax(0, 1fr) 44px 108px;
  gap: 0 8px;
  align-content: center;
  align-items: center;
  min-height: var(--row);
  padding: 2px 10px;
  font-size: 13px;
  line-height: 1.2;
  cursor: pointer;
}

.entry + .entry { border-top: 1px solid #22263b1a }
.name { font-weight: 400 }
.thread { justify-self: start; border-bottom: 3px solid var(--thread); font-size: 11px; font-weight: 700 }
.gap { font-weight: 400; text-align: right }

/* As on the ruler, a choice is a colored square and an event is a dot. */
input { width: 11px; height: 11px; margin: 0; border: 0; border-radius: 0; outline: 0; appearance: none; background: var(--thread); scroll-margin: calc(var(--row) / 2 - 5px) }
.event input { border-radius: 50%; background: currentColor; color: inherit }
.event .name { font: italic 700 16px / 1.1 var(--font-serif) }

.entry:hover { background: var(--cream) }
.entry:has(:checked) { background: var(--ink); color: var(--snow) }
.entry:has(:focus-visible) { outline: 3px solid var(--red); outline-offset: -3px }

@media (pointer: coarse) {
  .entries { --row: 40px }
}

/* Under the panel, the list takes whatever height the desk has left. */
@media (min-width: 861px) {
  .coming-up:has(.entries) { grid-template-rows: auto minmax(0, 1fr); align-self: stretch; min-height: 180px; contain: size }
  .entries { align-self: start; max-height: 100% }
}

@media (max-width: 480px) {
  .entry { grid-template-columns: 11px minmax(0, 1fr) 40px 72px; gap: 0 6px; padding-inline: 6px }
  .gap { font-size: 12px }
}

@media (forced-colors: active) {
  .entry:has(:checked) { --thread: var(--snow) }
  .entry:has(:checked:focus-visible) { outline: 2px solid var(--snow); outline-offset: -4px }
}
