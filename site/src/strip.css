.so-far { margin-top: 26px; padding-top: 14px; border-top: 2px solid var(--ink) }
.so-far header { display: flex; align-items: center; justify-content: space-between; margin-bottom: 14px }

.strip { --panel: 180px; display: flex; flex-wrap: wrap; gap: 16px 0; margin: 0; padding: 0; list-style: none }
li { --gutter: calc(24px + 62px * var(--share, 0)); display: flex; flex: 0 1 calc(var(--panel) + var(--gutter)); min-width: 0; margin: 0 }
li :global(.picture) { flex: 1; min-width: 0; align-self: start }
.so-far li:first-child { --gutter: 0px }

/* Words that are longer than the panel is high go on a second line, and don't stretch the row. */
.gutter {
  display: grid;
  contain: size;
  flex: 0 0 var(--gutter);
  place-items: center;
  color: var(--red);
  font: italic 700 calc(13px + 10px * var(--share)) / 1 var(--font-serif);
  text-align: center;
  writing-mode: vertical-rl;
}

/* Each row is stretched to the margins, so a row of long gaps has smaller panels. */
.finished { --panel: 288px; --foot: 30px; gap: 6px 0; padding: 28px 28px 6px 4px; border: 2px solid var(--ink); background: var(--snow); box-shadow: 6px 6px 0 #22263b26 }
.finished li { flex-grow: 1; position: relative; padding-bottom: var(--foot) }

/* It's in the margin below its panel, where it covers nothing. */
.play-on {
  position: absolute;
  inset: auto 0 0 auto;
  height: var(--foot);
  min-height: 0;
  padding: 0 6px;
  border: 0;
  background: none;
  box-shadow: none;
  color: var(--soft-ink);
  font: italic 400 14px / 1 var(--font-serif);
  text-decoration: underline dotted;
  text-underline-offset: 3px;
}

.play-on:hover { background: none; color: var(--red) }
.play-on:active { box-shadow: none }
.play-on:focus-visible { outline: 2px solid var(--red); outline-offset: -2px }

.card-face { display: grid; flex: 1; gap: 7px; align-content: center; margin-left: 24px; padding: 14px 20px; font: 16px / 1.3 var(--font-serif) }
.card-face > * { margin: 0 }
.title-card .card-face { background: var(--red); color: white; font-style: italic }
.title-card h2 { outline: 0; font: 900 38px / 1 var(--font-sans); letter-spacing: -0.02em; text-transform: uppercase }
.end-card .card-face { background: var(--ink); color: var(--snow) }
.end-card h3 { color: var(--cream); font: italic 700 28px var(--font-serif) }

.exact-gaps { margin: 16px 0 0; padding: 0; border: 0; font: italic 15px / 1.4 var(--font-serif) }
summary { width: fit-content; padding: 4px 0; color: var(--soft-ink); font-weight: 400; cursor: pointer }
dl { display: grid; grid-template-columns: auto 1fr; gap: 2px 14px; margin: 4px 0 0 }
dt { color: var(--soft-ink); font: inherit }
dd { margin: 0 }

/* On a phone the strip is read downward, and a longer gap takes longer to scroll past. */
@media (max-width: 720px) {
  .so-far .strip { --panel: 100px }
  .so-far li { --gutter: calc(18px + 22px * var(--share, 0)) }
  .so-far .gutter { font-size: 12px }
  .finished { --foot: 36px; display: block; padding: 12px }
  .finished li { --gutter: calc(30px + 130px * var(--share, 0)); flex-direction: column }
  .finished li:not(:has(.play-on)) { padding-bottom: 0 }
  .finished li :global(.picture) { flex: none }
  .finished .gutter { writing-mode: horizontal-tb }
  .card-face { margin: 0; padding: 28px 20px }
  .end-card { margin-top: 30px }
}
