.boards { fill: #f0dcb8; stroke: #cfb084; stroke-width: 1.5 }
.odd .boards { fill: #ead2a8 }
.grain { stroke: #cfb084; stroke-width: 0.8; opacity: 0.4 }
.name { fill: #96764a; font: 600 14px var(--font-sans); text-anchor: end }
.mat { fill: #a8744a; stroke: #865835; stroke-width: 4 }
.mat-text { fill: #f6e5c6; font: 700 17px var(--font-heading); text-anchor: middle }
.marks { pointer-events: none }
.night { fill: #949dd8; mix-blend-mode: multiply; pointer-events: none; transition: fill 500ms }
.night.lit { fill: #f7dfc0 }

/* A piece is picked up by its body, and the floor under the rest of it can still be pressed. */
.unfolded { pointer-events: none }
