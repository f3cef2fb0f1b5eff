.padlock { pointer-events: none }
.padlock circle { fill: hsl(var(--hue) 55% 30%); stroke: white; stroke-width: 2 }
.padlock path { fill: none; stroke: white; stroke-width: 2.5 }
.padlock rect { fill: white }
