@import "stet/look";

@palette { color: #2f6f75; gray: warm }

:root {
  --radius: 10px;
  --font-size: 14px;
  --font-heading: "Iowan Old Style", "Palatino Linotype", Palatino, Georgia, "Liberation Serif", serif;
  --paper: #f6efe2;
  --sheet: #fffcf6;
  --line: #e4d8c2;
  --ink: #33302e;
  --faint-ink: #6f665b;
  --trouble: #bf3a2b;
  --gold: #e5a423;
}

body { background: var(--paper); color: var(--ink) }
