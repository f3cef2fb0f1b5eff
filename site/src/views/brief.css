.brief { grid-area: brief; display: flex; flex-direction: column; gap: 8px; min-height: 0 }
header { display: flex; align-items: center; gap: 8px }
header :global(.portrait) { width: 34px; height: 34px }
.brief header h2 { margin: 0; font-size: 20px }
h3 { margin: 2px 0 0; font-size: 15px }
p { margin: 0 }
.intro { font-size: 13px; line-height: 1.4; color: var(--faint-ink) }
ol { list-style: none; margin: 0; padding: 0 }

.goals { display: grid; gap: 3px; padding: 8px 10px; border-radius: 10px; background: var(--paper); font-size: 13px }
.goals li { display: flex; align-items: center; gap: 7px }
.goals b { margin-left: auto; white-space: nowrap; font-variant-numeric: tabular-nums }
.star { display: flex; color: #b3a690; font-size: 16px }
.met .star { color: #c8860a }
.met .star :global(svg) { fill: #f5bd3e }

.quiet { font-size: 13px; color: var(--faint-ink) }
.diary { display: grid; align-content: start; gap: 4px; min-height: 0; overflow-y: auto; scrollbar-width: thin }

.entry {
  display: grid;
  grid-template-columns: auto 1fr;
  gap: 1px 7px;
  width: 100%;
  padding: 4px 6px;
  border-left: 3px solid #e58a73;
  border-radius: 4px;
  font-size: 12.5px;
  line-height: 1.3;
  text-align: start;
}

.entry:hover, .entry[aria-current="true"] { background: var(--paper) }
.entry time { color: var(--faint-ink); font-variant-numeric: tabular-nums }
.entry b { font-weight: 600 }
.entry small { grid-column: 2; font-size: 12px; color: var(--faint-ink) }
.detour { border-color: var(--gold) }
.miss { border-color: var(--trouble) }
.miss b { color: var(--trouble) }
