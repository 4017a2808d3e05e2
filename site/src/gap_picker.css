.gap-picker { display: grid; gap: 12px }
header { display: flex; flex-wrap: wrap; gap: 2px 12px; align-items: baseline; justify-content: space-between }
.key { display: flex; gap: 4px; align-items: center; color: var(--soft-ink); font-size: 12px; --thread: #9a9aa5 }
.key .cell { width: 14px; height: 14px }
.key .event { margin-left: 4px }

.ruler {
  --lane-height: 25px;
  display: grid;
  grid-template-columns: auto minmax(0, 1fr);
  gap: 8px;
  padding: 10px 16px 6px 10px;
  border: 2px solid var(--ink);
  background: var(--snow);
}

.ruler:has(:global(input:focus-visible)) { outline: 3px solid var(--red); outline-offset: 2px }
.lane-names span { display: block; font-size: 12px; font-weight: 700; line-height: var(--lane-height); text-align: right }

.lanes { position: relative; --cell: calc(100% / var(--rungs)) }
.lane { display: grid; grid-template-columns: repeat(var(--rungs), minmax(0, 1fr)); height: var(--lane-height) }
.lane:not(.ticks) { background: linear-gradient(var(--thread), var(--thread)) center / 100% 1px no-repeat }

.cell { display: grid; place-items: center }
.chance { background: linear-gradient(var(--thread), var(--thread)) center / 100% 15px no-repeat }
.event::after { width: 7px; height: 7px; border-radius: 50%; background: var(--ink); box-shadow: 0 0 0 1px var(--snow); content: "" }

.ticks i { display: flex; align-items: end; justify-content: center; background: linear-gradient(var(--ink), var(--ink)) top / 1px 4px no-repeat }
.ticks i:has(span) { background-size: 2px 8px }
.ticks span { color: var(--soft-ink); font-size: 11px; font-style: normal; white-space: nowrap }

.skipped, .cursor, .aim { position: absolute; top: 0; height: calc(6 * var(--lane-height)); transition: width 90ms, left 90ms }
.skipped { left: 0; width: calc(var(--cell) * var(--rung)); background: repeating-linear-gradient(-45deg, #fffaf099 0 4px, #22263b26 4px 5px) }
.cursor { left: calc(var(--cell) * var(--rung) - 2px); width: calc(var(--cell) + 4px); border: 2px solid var(--ink) }

/* An aim is a line that may fall between two ticks. The cursor fades, and waits where it was. */
.aim { left: calc(var(--cell) * (var(--reach) + 0.5) - 1.5px); width: 3px; background: var(--red); box-shadow: 0 0 0 1px var(--snow) }
.aimed .skipped { width: calc(var(--cell) * (var(--reach) + 0.5)) }
.aimed .cursor { border: 1px dashed var(--soft-ink) }

.ruler:not(.aimed) .cursor::before, .aim::before {
  position: absolute;
  top: -16px;
  left: calc(50% - 11px);
  width: 22px;
  height: 16px;
  background: var(--red);
  clip-path: polygon(0 0, 100% 0, 50% 100%);
  content: "";
}

.go { display: grid; grid-template-columns: 46px 1fr 46px; gap: 10px }
.go .primary { white-space: normal }
.go button:not(.primary) { padding: 0; font-size: 22px }

.outlook { display: grid; grid-template-columns: auto 1fr; gap: 8px 12px; align-items: baseline; margin: 4px 0 0; font-size: 14px }
dt { color: var(--soft-ink); font-size: 11px; font-weight: 700; letter-spacing: 0.08em; text-transform: uppercase }
dd { display: flex; flex-wrap: wrap; gap: 1px 14px; margin: 0 }
dd span::before { display: inline-block; width: 9px; height: 9px; margin-right: 5px; background: var(--thread); content: "" }
dd em, .too-late span { color: var(--soft-ink) }
.too-late span { text-decoration: line-through #595a6b80 }

@media (max-width: 480px) {
  .ruler { gap: 5px; padding-left: 5px }
  .ticks span { font-size: 9.5px }
}

@media (forced-colors: active) {
  dd span::before { forced-color-adjust: none }
  .key { --thread: Highlight }
  .event::after { box-shadow: 0 0 0 2px var(--snow) }
  .skipped { background: repeating-linear-gradient(-45deg, transparent 0 4px, color-mix(in srgb, var(--ink) 25%, transparent) 4px 5px) }
}
