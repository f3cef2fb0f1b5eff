@import "stet/look";

@palette { color: #2f6f75; gray: warm }

:root {
  --radius: 10px;
  --font-size: 14px;
  --font-heading: "Iowan Old Style", "Palatino Linotype", Palatino, Georgia, "Liberation Serif", serif;
  --paper: #f6efe2;
  --sheet: #fffcf6;
  --line: #e4d8c2;
  --ink: #33302e;
  --faint-ink: #6f665b;
  --trouble: #bf3a2b;
  --gold: #e5a423;
}

html:root, body, main.page { background: var(--paper); color: var(--ink); color-scheme: light }
.stage button:not(.primary, [aria-pressed="true"]) { background: var(--sheet); box-shadow: 0 1px 2px rgb(0 0 0 / 0.15) }

.page {
  display: grid;
  grid-template: auto minmax(0, 1fr) / minmax(0, 1fr);
  gap: 8px;
  max-width: 1680px;
  height: 100dvh;
  min-height: 700px;
  max-height: 1100px;
  margin: 0 auto;
  padding: 8px 16px 12px;
}

/* In a low window, the page scrolls before an offer can squeeze the room. */
.page:has(.suggestion) { min-height: 780px }
.page:has(.suggestion + .forecast-note) { min-height: 830px }

.board {
  display: grid;
  grid-template:
    "tray stage brief" minmax(0, 1fr)
    "timeline timeline timeline" auto
    / 270px minmax(0, 1fr) 300px;
  gap: 10px;
  margin: 0;
  padding: 0;
}

.tray { grid-area: tray }

.panel { min-width: 0; padding: 10px 12px; border: 1px solid var(--line); border-radius: 16px; background: var(--sheet) }
.panel h2 { margin: 0 0 6px; font-size: 17px }

/* The masthead and its chapters */

.masthead { display: flex; flex-wrap: wrap; align-items: center; gap: 6px 10px }
.masthead hgroup { display: flex; flex: 1; align-items: baseline; gap: 14px; white-space: nowrap }
.masthead h1 { margin: 0; font-size: 27px; letter-spacing: -0.01em }
.masthead hgroup p { margin: 0; color: var(--faint-ink); font: italic 15px var(--font-heading) }
.chapters { display: flex; gap: 4px; margin: 0; border: 0; box-shadow: none; overflow: visible }

.chapters [role="tab"] {
  display: flex;
  align-items: center;
  gap: 6px;
  min-height: 36px;
  margin: 0;
  padding: 0 10px 0 5px;
  border: 1px solid transparent;
  border-radius: 18px;
  box-shadow: none;
}

.chapters [role="tab"]::after { content: none }
.chapters [role="tab"]:hover { background: var(--sheet) }
.chapters [role="tab"][aria-selected="true"] { border-color: var(--primary); background: var(--sheet) }

.stars { display: inline-flex; color: #b3a690; font-size: 11px }
.stars > span { display: flex }
.stars .earned { color: #c8860a }
.stars .earned svg { fill: #f5bd3e }

/* Dialogs */

dialog { background: var(--sheet) }
dialog h2, dialog h3 { margin: 0; outline: none }
dialog footer { display: flex; flex-wrap: wrap; justify-content: end; gap: 8px }
.verdict[open], .help[open] { display: grid; gap: 12px }
.verdict > *, .help > * { margin-block: 0 }
.verdict { width: 400px; text-align: center }
.verdict h2 { font-size: 24px }
.verdict footer, .verdict .stars { justify-content: center }
.verdict .stars { gap: 6px; font-size: 40px }
.help { width: 560px }
.help dl { display: grid; grid-template-columns: 1fr 1fr; gap: 2px 28px; font-size: 13px }

@media (prefers-reduced-motion: no-preference) {
  .verdict .earned { animation: unfold 500ms backwards cubic-bezier(0.3, 1.7, 0.6, 1) }
  .verdict .earned:nth-child(2) { animation-delay: 200ms }
  .verdict .earned:nth-child(3) { animation-delay: 400ms }
}

@keyframes unfold {
  from { scale: 0; rotate: -90deg }
}

/* Smaller screens, where the page scrolls */

@media (width < 1240px) {
  .masthead hgroup p { display: none }
}

@media (width < 1100px) {
  .page { height: auto; max-height: none }

  .board {
    grid-template:
      "tray stage" minmax(520px, auto)
      "timeline timeline" auto
      "brief brief" auto
      / 260px minmax(0, 1fr);
  }
}

@media (width < 760px) {
  .page { padding: 8px }
  .board { grid-template: "stage" "tray" "timeline" "brief" / minmax(0, 1fr); gap: 8px }
  .masthead h1 { font-size: 23px }
  .chapters { order: 1; width: 100%; justify-content: space-between; gap: 0 }
  .chapters [role="tab"] { gap: 4px; padding: 0 7px 0 4px }
  .chapters .newcomer { position: absolute; clip-path: inset(50%) }
  .help dl { grid-template-columns: 1fr }
}
