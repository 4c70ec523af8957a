text { fill: var(--ink); text-anchor: middle }

.wall { fill: #f7efdc; stroke: #8a7c5f; stroke-width: 0.8 }
.openings { stroke: #5a4632; stroke-width: 4 }

.name { font: italic 600 15px var(--font-heading) }
.wheel { fill: none; stroke: #6b4226; stroke-width: 3 }
.turning .wheel { animation: turn 2.5s linear infinite }

@keyframes turn { to { rotate: -360deg } }

.earned { animation: appear 0.7s }
.earned rect { fill: var(--gold); stroke: #8a6210 }
.earned text { font-size: 15px; font-weight: 700 }

@keyframes appear { 0%, 50% { opacity: 0 } }

.sign rect { fill: var(--paper); stroke: #8a7c5f; transition: fill 0.4s }
.town-name { font: 700 18px var(--font-heading) }
.town-state { font-size: 14px }

.levee { fill: none; stroke: #5c2f20; stroke-width: 8; stroke-linecap: round }
.stones { stroke: #cf8560; stroke-width: 5.5; stroke-linecap: butt; stroke-dasharray: 11 1.5 }

.floodwater { fill: #2f86bb; stroke: #d6f0f7; stroke-width: 2; opacity: 0; translate: 0 14px; transition: opacity 0.7s, translate 0.7s }
.flooded .floodwater { opacity: 0.85; translate: 0 -4px }
.flooded .sign rect { fill: #b5382a }
.parched .sign rect { fill: #8a4f12 }
.flooded text, .parched text { fill: white }

.orchard rect { fill: #b9d086; stroke: #7a8f52; stroke-dasharray: 4 2 }
.crown { fill: #4f9145; transition: fill 1s }
.fruit { stroke: #f0533f; stroke-width: 3.4; stroke-linecap: round }
.orchard.parched rect { fill: #c9a96b }
.parched .crown { fill: #8f6b38 }
.parched .fruit { opacity: 0 }
