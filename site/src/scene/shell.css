.face {
  fill: currentColor;
  /* A hairline of the same color closes the seams between faces. */
  stroke: currentColor;
  stroke-width: 0.7;
  stroke-linejoin: round;
}

.wainscot { fill: #b9d3c6 }
.wainscot.shaded { fill: #a0bfb1 }
.door-frame { fill: #fffaf0 }
.hallway { fill: #7d6258 }
.door { fill: #d4604c }
.door-panel { fill: none; stroke: #b54b3a; stroke-width: 3 }
.brass, .plaque { fill: #e7bd5c }
.plaque-text { fill: #5c4212; font: 700 15px var(--font-heading); text-anchor: middle; letter-spacing: 0.06em }

.clock circle { fill: #fffdf7; stroke: #35585c; stroke-width: 5 }
.tick { stroke: #8a9a98; stroke-width: 2 }
.hand { stroke: #d4604c; stroke-width: 2.5; stroke-linecap: round }
.hand.hour { stroke: #2c3040; stroke-width: 4 }

.picture rect { fill: #fffaf0; stroke: #9a6b43; stroke-width: 4 }
.town { fill: #3b4a6b; opacity: 0.4 }
.window-frame { fill: none; stroke: #fffaf0; stroke-width: 6; stroke-linejoin: round }
.curtain { fill: #e5b14e }
.rail { stroke: #7a5536; stroke-width: 5; stroke-linecap: round }
