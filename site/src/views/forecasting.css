.forecast-switch {
  position: absolute;
  top: 50px;
  left: 12px;
  display: flex;
  align-items: center;
  gap: 6px;
  height: 32px;
  padding: 0 10px 0 8px;
  border-radius: 10px;
  background: var(--sheet);
  box-shadow: 0 1px 2px rgb(0 0 0 / 0.15);
  font-weight: 500;
  cursor: pointer;
}

/* Each mark has a shape of its own, so color only repeats what it says. */
.forecast-mark { cursor: pointer; outline: none; -webkit-tap-highlight-color: transparent }
.forecast-mark:focus-visible { outline: 3px solid var(--ink); border-radius: 50% }
.forecast-badge circle { fill: var(--sheet); stroke: #6f665b; stroke-width: 1.5 }
.forecast-badge path { fill: none; stroke: var(--ink); stroke-width: 3.5; stroke-linecap: round; stroke-linejoin: round }
[data-mark="best"] circle { fill: #17402c; stroke: white; stroke-width: 3 }
[data-mark="best"] path { fill: #ffd75e; stroke: none }
[data-mark="better"] circle { fill: #2b7a4b; stroke: white; stroke-width: 2 }
[data-mark="better"] path { fill: white; stroke: none }
[data-mark="worse"] circle { fill-opacity: 0.85; stroke-opacity: 0.5 }
[data-mark="worse"] path { stroke: var(--trouble); stroke-width: 2.5 }

/* The note keeps its height, or the room would move under the pointer as the words changed. */
.forecast-note { display: flex; align-items: center; gap: 4px 12px; padding: 4px 12px; font-size: 13px; line-height: 1.35 }
.forecast-note p { flex: 1; align-content: center; height: 2lh; margin: 0; overflow-y: auto }
.forecast-note .spinner { margin-right: 6px }
.forecast-note ul { display: grid; grid-template-columns: auto auto; gap: 0 8px; margin: 0; padding: 0; font-size: 11px; color: var(--faint-ink) }
.forecast-note li { display: flex; align-items: center; gap: 2px; margin: 0 }
.forecast-note svg { width: 20px; height: 20px }

@media (width < 760px) {
  .forecast-note { flex-direction: column; align-items: stretch; padding-block: 8px }
  .forecast-note p { flex: none }
  .forecast-note ul { display: flex }
  .forecast-switch { top: 44px; left: 8px }
}

@media (pointer: coarse) {
  .forecast-switch { margin-top: 12px }
}
