.footprint { transition: opacity 150ms }
.footprint.dimmed { opacity: 0.6 }
.chalk { fill: hsl(var(--hue) 65% 62% / 0.26); stroke: hsl(var(--hue) 48% 50%); stroke-width: 2.5 }
.selected .chalk { fill: hsl(var(--hue) 70% 62% / 0.5) }
.footprint .chalk.spring { fill: none; stroke-dasharray: 9 8 }
.outline { fill: none; stroke: hsl(var(--hue) 60% 38% / 0.55); stroke-width: 3 }
.outline.spring { stroke-dasharray: 9 8 }
.feet { fill: hsl(var(--hue) 42% 38%) }
.cross { stroke: var(--trouble); stroke-width: 7; stroke-linecap: round }
.disputed { fill: rgb(230 70 45 / 0.14); stroke: #e0341c; stroke-width: 5 }
.wanted { stroke-width: 4; stroke-dasharray: 10 7 }
.inspected { fill: none; stroke: #2f6f75; stroke-width: 4 }
.ghost rect, .ghost path { fill: none; stroke: hsl(var(--hue) 65% 30%); stroke-width: 4; stroke-linecap: round; stroke-linejoin: round }
.ghost rect:not(.stored) { stroke-dasharray: 1 9 }
.ghost .stored { fill: hsl(var(--hue) 70% 60% / 0.4); stroke-width: 6 }
.ghost path { stroke-width: 7 }
