@import "stet/look";

@palette { color: #2f6f75; gray: warm }

:root {
  --radius: 10px;
  --font-size: 14px;
  --font-heading: "Iowan Old Style", "Palatino Linotype", Palatino, Georgia, "Liberation Serif", serif;
  --paper: #f6efe2;
  --sheet: #fffcf6;
  --line: #e4d8c2;
  --ink: #33302e;
  --faint-ink: #6f665b;
  --trouble: #bf3a2b;
  --gold: #e5a423;
}

html:root, body, main.page { background: var(--paper); color: var(--ink); color-scheme: light }
.stage button:not(.primary, [aria-pressed="true"]) { background: var(--sheet); box-shadow: 0 1px 2px rgb(0 0 0 / 0.15) }

.page {
  display: grid;
  grid-template:
    "masthead masthead masthead" auto
    "tray stage brief" minmax(440px, 1fr)
    "timeline timeline timeline" auto
    / 262px minmax(0, 1fr) 300px;
  gap: 10px;
  max-width: 1680px;
  height: 100dvh;
  min-height: 720px;
  max-height: 1100px;
  margin: 0 auto;
  padding: 10px 16px 14px;
}

.masthead { grid-area: masthead; display: flex; flex-wrap: wrap; align-items: center; gap: 8px 16px }
.masthead h1 { margin: 0 auto 0 0; font-size: 26px; letter-spacing: -0.01em }
.tray { grid-area: tray }
.stage { grid-area: stage }

.panel { min-width: 0; padding: 10px 12px; border: 1px solid var(--line); border-radius: 16px; background: var(--sheet) }
.panel h2 { margin: 0 0 6px; font-size: 17px }
