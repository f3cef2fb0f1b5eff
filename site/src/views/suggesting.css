.trail path { fill: none; stroke: hsl(var(--hue) 65% 30%); stroke-width: 6; stroke-linecap: round; stroke-linejoin: round }
.trail .halo { stroke: white; stroke-width: 12 }

.suggestion { display: flex; align-items: center; justify-content: space-between; gap: 8px 12px; padding: 6px 12px; font-size: 13px; line-height: 1.35 }
.suggestion p { margin: 0 }
.suggestion b { font-weight: 600 }
.suggestion .spinner { margin-right: 6px }
.suggestion footer { display: grid; flex: none; gap: 4px }

@media (width < 760px) {
  .suggestion { flex-direction: column; align-items: stretch; padding-block: 8px }
  .suggestion footer { grid-auto-flow: column; grid-auto-columns: 1fr; gap: 8px }
}
