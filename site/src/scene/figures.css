.doll, .thought { pointer-events: none }
.eye { fill: #2b2024 }
.line { fill: none; stroke: #2b2024; stroke-width: 1.6; stroke-linecap: round }
.shadow { fill: rgb(60 35 20 / 0.2) }
.clothes { fill: hsl(var(--hue) 62% 50%); stroke: hsl(var(--hue) 55% 38%); stroke-width: 1.5 }
.initial { fill: white; font: 700 16px var(--font-heading); text-anchor: middle }
.foam { fill: white; stroke: #cdeaf2; stroke-width: 1.5 }
.bubble { fill: #fff3ec; stroke: var(--trouble); stroke-width: 2.5 }
.hourglass { fill: var(--gold); stroke: var(--trouble); stroke-width: 2; stroke-linejoin: round }
.portrait { flex: none; width: 24px; height: 24px; border-radius: 50%; background: hsl(var(--hue) 60% 80%) }
.drift text { fill: white; stroke: #3a3f63; stroke-width: 3; paint-order: stroke; font: 700 22px var(--font-sans) }

@media (prefers-reduced-motion: no-preference) {
  .busy { animation: sway 1.1s ease-in-out infinite alternate }
  .fidgeting { animation: sway 0.3s ease-in-out infinite alternate }
  .drift text { animation: drift 2.4s linear infinite }
  .drift .late { animation-delay: -1.2s }
}

@keyframes sway {
  from { rotate: -3.5deg }
  to { rotate: 3.5deg }
}

@keyframes drift {
  from { translate: 0 0; opacity: 0 }
  30% { opacity: 1 }
  to { translate: 16px -30px; opacity: 0 }
}
