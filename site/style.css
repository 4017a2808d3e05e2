@import "stet/look";

@palette { color: #d9482f; gray: warm }

/* The page is a sheet of newsprint, printed in the same inks as the panels, so it has no dark mode. */
:root {
  --ink: #22263b;
  --soft-ink: #595a6b;
  --paper: #f7efdf;
  --snow: #fffaf0;
  --cream: #fbe6b2;
  --red: #c73c24;
  --font-sans: "Avenir Next", "Trebuchet MS", "Liberation Sans", sans-serif;
  --font-serif: "Iowan Old Style", Georgia, "Liberation Serif", serif;
  --font-size: 15px;
  color-scheme: only light;
}

html, body { background: var(--paper); color: var(--ink) }

[data-thread="flight"] { --thread: #4a7fc1 }
[data-thread="strap"] { --thread: #b5743f }
[data-thread="courtship"] { --thread: #eeae25 }
[data-thread="life"] { --thread: #d9482f }
[data-thread="hill"] { --thread: #8d7bb8 }
[data-thread="spruce"] { --thread: #3f8f6f }

.page { background: none; color: var(--ink); max-width: 1240px; margin: 0 auto; padding: 18px clamp(12px, 3vw, 32px) 56px }

.page > header {
  display: flex;
  flex-wrap: wrap;
  gap: 10px 32px;
  align-items: end;
  justify-content: space-between;
  margin-bottom: 18px;
}

h1 { font: 900 clamp(22px, 3vw, 34px) / 1 var(--font-sans); letter-spacing: -0.02em; text-transform: uppercase }

h1 span {
  margin: 0 0.1em;
  padding: 0 0.4em;
  border-inline: 3px solid var(--ink);
  color: var(--red);
  font: italic 400 0.95em / 1 var(--font-serif);
  text-transform: lowercase;
}

h2, legend { font: 700 19px / 1.25 var(--font-serif) }

button, .button {
  height: auto;
  padding: 9px 16px;
  border: 2px solid var(--ink);
  border-radius: 0;
  background: var(--snow);
  box-shadow: 3px 3px 0 var(--ink);
  color: var(--ink);
  font-weight: 700;
}

button:hover, .button:hover { background: var(--cream) }
button:active, .button:active { translate: 2px 2px; box-shadow: 1px 1px 0 var(--ink) }
button.primary { background: var(--red); color: white; font-size: 18px }
button.primary:hover { background: #ad311c }

button.small { padding: 4px 10px; box-shadow: 2px 2px 0 var(--ink); font-size: 13px }

.actions { display: flex; flex-wrap: wrap; gap: 12px; justify-content: end; margin-bottom: 18px }
.actions button { font-size: 15px }
.alert { margin-bottom: 16px }
dialog, .toast { border: 2px solid var(--ink); border-radius: 0; background: var(--snow) }

.progress { display: flex; gap: 28px; align-items: start; margin: 0 }
.progress div { display: grid; gap: 3px }
.progress dt { color: var(--soft-ink); font-size: 11px; font-weight: 700; letter-spacing: 0.08em; text-transform: uppercase }
.progress dd { margin: 0 }
.age { font: 700 17px / 20px var(--font-serif) }
.pips { display: flex; gap: 3px; padding-top: 2px }
.pips i { width: 11px; height: 15px; border: 2px solid var(--ink); background: var(--snow) }
.pips i.spent { background: var(--ink) }

.picture { display: block; width: 100%; height: auto; aspect-ratio: 4 / 3 }

.desk { display: grid; grid-template-columns: minmax(0, 1fr); gap: 18px 30px; align-items: start }
.controls { display: contents }

/* Here and on a phone, nothing above the list changes with the aim, so an entry stays under the finger. */
@media (min-width: 861px) {
  .desk {
    grid-template:
      "stage choices" min-content
      "stage picker" auto
      "meanwhile picker" auto
      "list picker" 1fr
      / minmax(0, 11fr) minmax(0, 9fr);
  }

  /* This reaches to the bottom of a window that's 900 pixels high. */
  .desk:has(.entries) { min-height: 806px }

  #stage { grid-area: stage }
  .meanwhile { grid-area: meanwhile }
  .coming-up { grid-area: list }
  .controls > :last-child { grid-area: picker }

  /* This is room for two rows of choices, so that the ruler stays put from one panel to the next. */
  .controls > :first-child { grid-area: choices; min-height: 116px; align-content: start }
}

.note { display: grid; gap: 6px }
.note button { margin-top: 10px }
.note p { font: 17px / 1.45 var(--font-serif) }

.choices { display: flex; flex-wrap: wrap; gap: 8px; margin: 0; padding: 0; border: 0 }
.choices legend { margin-bottom: 8px; padding: 0 }

.choice {
  display: flex;
  gap: 7px;
  align-items: center;
  padding: 7px 13px 7px 10px;
  border: 2px solid var(--ink);
  border-radius: 18px 18px 18px 3px;
  background: var(--snow);
  font-size: 14px;
  font-weight: 700;
  cursor: pointer;
}

.choice input { width: 13px; height: 13px; margin: 0; border: 2px solid var(--ink); border-radius: 50%; appearance: none; background: var(--thread, var(--snow)); outline: 0 }
.choice:hover { background: var(--cream) }
.choice:has(:checked) { background: var(--ink); color: var(--snow) }
.choice input:checked { border-color: var(--snow) }
.choice:has(:focus-visible) { outline: 3px solid var(--red); outline-offset: 2px }

/* Where there's room, a finished strip's buttons go up beside the page's title. */
@media (min-width: 1040px) {
  header + main > .actions { width: fit-content; margin: -56px 0 18px auto }
}

@media (max-width: 860px) {
  .actions button { flex: 1 0 auto }
  .progress { flex: 1 1 100%; gap: 12px; justify-content: space-between }
  .age { font-size: 15px }
  .pips { gap: 2px }
  .pips i { width: 8px }
}

/* Forced colors drop every background. So whatever is drawn as one opts out, and takes the reader's own inks. */
@media (forced-colors: active) {
  .pips, .choice, .entry, .key, .lanes {
    --ink: CanvasText;
    --soft-ink: CanvasText;
    --red: CanvasText;
    --snow: Canvas;
    --cream: Canvas;
    forced-color-adjust: none;
    color: var(--ink);
  }

  [data-thread] { --thread: Highlight }
  .choice input:not(:checked) { background: none }
  .choice input:checked { background: var(--snow) }
  button.primary { border-width: 4px }
}
