.tray { display: flex; flex-direction: column; min-height: 0 }
.pieces { overflow-y: auto; scrollbar-width: thin }
ul { list-style: none; margin: 0; padding: 0; display: grid; gap: 4px }

.piece {
  position: relative;
  display: grid;
  grid-template-columns: 54px minmax(0, 1fr) 40px;
  align-items: center;
  gap: 7px;
  width: 100%;
  padding: 3px 6px 3px 2px;
  border: 1.5px solid transparent;
  border-radius: 10px;
  text-align: start;
  cursor: grab;
  touch-action: pan-y;
  user-select: none;
}

.piece:hover { background: hsl(var(--hue) 55% 96%) }
.piece.waiting { border: 1.5px dashed var(--gold); background: #fff6df }
.piece[aria-pressed="true"] { border: 1.5px solid hsl(var(--hue) 48% 50%); background: hsl(var(--hue) 60% 95%) }
.piece :global(.thumbnail) { width: 54px; height: 44px; overflow: visible }

.padlock { position: absolute; top: 2px; left: 2px; display: flex; padding: 4px; border-radius: 50%; background: hsl(var(--hue) 55% 30%); color: white; font-size: 11px }

.about { display: grid; line-height: 1.2 }
.about b { font-size: 13px; font-weight: 600 }
.about small { font-size: 11.5px; color: var(--faint-ink) }
.waiting small { color: #855a00; font-weight: 600 }
.faulty small { color: var(--trouble); font-weight: 600 }

.hours { width: 100%; height: 5px; margin-top: 3px; border-radius: 3px; background: #ece3d2; fill: hsl(var(--hue) 52% 54%) }
.shape { width: 40px; height: 30px }
.cell { fill: hsl(var(--hue) 55% 84%); stroke: hsl(var(--hue) 42% 50%); stroke-width: 0.8 }
.cell.body { fill: hsl(var(--hue) 42% 50%) }
.cell.spring { fill: none; stroke-dasharray: 1.8 1.4 }
.way-in { fill: hsl(var(--hue) 42% 32%) }

.legend { --hue: 186; display: flex; flex-wrap: wrap; gap: 2px 9px; margin-top: auto; padding-top: 8px; font-size: 11px; color: var(--faint-ink) }
.legend li { display: flex; align-items: center; gap: 3px }
.legend svg { width: 11px; height: 11px }
.hours-sample { width: 30px; height: 5px; border-radius: 3px; background: linear-gradient(90deg, #ece3d2 25%, #4a9aa3 0 65%, #ece3d2 0) }

.in-the-air { position: fixed; z-index: 5; translate: -50% -50%; opacity: 0.85; pointer-events: none }
.in-the-air :global(.thumbnail) { width: 110px; height: 90px }

/* On a phone the pieces are a row under the room, so that both are in reach at once. */
@media (width < 760px) {
  .tray h2 { display: none }
  .pieces { grid-auto-flow: column; grid-auto-columns: 230px; overflow-x: auto }
  .piece { touch-action: pan-x }
}
