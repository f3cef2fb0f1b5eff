.footprint { transition: opacity 150ms }
.footprint.dimmed { opacity: 0.6 }
.chalk { fill: hsl(var(--hue) 65% 62% / 0.26); stroke: hsl(var(--hue) 48% 50%); stroke-width: 2.5 }
.selected .chalk { fill: hsl(var(--hue) 70% 62% / 0.5); stroke-width: 5 }
.footprint .chalk.spring { fill: none; stroke-dasharray: 9 8 }
.footprint .chalk.blocked { fill: rgb(220 60 40 / 0.6); stroke: var(--trouble); stroke-width: 6 }
.feet { fill: hsl(var(--hue) 42% 38%) }
.cross { stroke: var(--trouble); stroke-width: 7; stroke-linecap: round }
.disputed { fill: rgb(230 70 45 / 0.14); stroke: #e0341c; stroke-width: 5 }
.wanted { stroke-width: 4; stroke-dasharray: 10 7 }
.inspected { fill: none; stroke: #2f6f75; stroke-width: 4 }
