.timeline { grid-area: timeline; display: grid; grid-template-columns: 232px minmax(0, 1fr); gap: 4px 10px; padding: 8px 14px 6px 12px }
ul { list-style: none; margin: 0; padding: 0 }

.names { padding-top: var(--ruler) }
.names li { display: flex; align-items: center; gap: 6px; height: var(--lane); white-space: nowrap }
.names small { overflow: hidden; text-overflow: ellipsis; color: var(--faint-ink); font-size: 12px }
.names label { display: flex; align-items: center; gap: 6px; color: var(--faint-ink); font-size: 12px; font-weight: 400 }
.names select { width: auto; min-height: 0; height: 23px; padding-block: 0; font-size: 12px }

.lanes { position: relative }
.lanes > svg { display: block; width: 100% }
.lanes input { position: absolute; inset: 0; width: 100%; height: 100%; margin: 0; opacity: 0; cursor: ew-resize; appearance: none; touch-action: pan-y }
.lanes input::-webkit-slider-thumb { appearance: none; width: 1px; height: 100% }
.lanes input::-moz-range-thumb { width: 1px; border: 0 }
.lanes:has(input:focus-visible) { outline: 2px solid var(--ring); outline-offset: 2px; border-radius: 4px }

.night { fill: #ecebf6 }
.hour { stroke: rgb(90 70 40 / 0.1) }
.divider { stroke: var(--line) }
text { font-size: 11px; text-anchor: middle }
.hour-label { fill: var(--faint-ink); text-anchor: start }
.away { fill: var(--faint-ink); font-style: italic }
.idle { fill: #ddd2bf }
.bustling { fill: #a69a88 }
.waiting { stroke: var(--trouble); stroke-width: 1.2 }
.block rect { fill: hsl(var(--hue) 55% 76%) }
.block text { fill: hsl(var(--hue) 50% 18%) }
.emblem { color: hsl(var(--hue) 50% 22%) }
.miss, .arrow, .playhead, .emblem { overflow: visible }
.miss circle { fill: var(--trouble); stroke: var(--sheet) }
.miss path { stroke: white; stroke-width: 1.8; stroke-linecap: round }
.detour { fill: var(--sheet); stroke: #a86a00; stroke-width: 2 }
.arrow path { fill: none; stroke: #9c2415; stroke-width: 1.8; stroke-linecap: round; stroke-linejoin: round }
.to-come { fill: var(--sheet); opacity: 0.45 }
.playhead { stroke: var(--ink); stroke-width: 1.5; fill: var(--ink) }

.key { grid-column: 2; display: flex; flex-wrap: wrap; gap: 0 14px; color: var(--faint-ink); font-size: 11px }
.key li { display: flex; align-items: center; gap: 4px }
.key .tip { margin-left: auto }
.hatched { width: 16px; height: 10px; background: repeating-linear-gradient(135deg, #d9452f 0 3px, #ffd9cc 0 6px) }
.busy { width: 16px; height: 7px; background: #a69a88 }
.ring { width: 10px; height: 10px; border: 2px solid #a86a00; border-radius: 50% }
.cross { width: 12px; border-radius: 50%; background: var(--trouble); color: white; line-height: 12px; text-align: center }

@media (width < 1100px) {
  .timeline { grid-template-columns: 200px minmax(0, 1fr) }
  .emblem, .away, .key .tip { display: none }
  .block text { font-size: 9px }
}

@media (width < 760px) {
  .timeline { grid-template-columns: 60px minmax(0, 1fr); gap: 4px; padding-inline: 8px }
  .names li { gap: 3px; font-size: 12px }
  .names small, .minor, .block text { display: none }
  .key { grid-column: 1 / -1 }
}
