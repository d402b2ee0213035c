.face { --line: #2b2024; stroke-linecap: round; stroke-linejoin: round }

.sweater-berry { --wool: #d4485c }
.sweater-mustard { --wool: #e8ac2a }
.sweater-moss { --wool: #7fa83e }
.sweater-teal { --wool: #1fa39a }
.sweater-denim { --wool: #4273cc }
.sweater-plum { --wool: #9a5cb8 }

.skin-0 { --skin: #fbd5bb }
.skin-1 { --skin: #efbd92 }
.skin-2 { --skin: #d69c6c }
.skin-3 { --skin: #b0744a }
.skin-4 { --skin: #8a583a }

.hair-0 { --hair: #251d20 }
.hair-1 { --hair: #50321f }
.hair-2 { --hair: #a64b26 }
.hair-3 { --hair: #cf9c3e }
.hair-4 { --hair: #97929a }

.skin { fill: var(--skin); stroke: color-mix(in srgb, var(--skin), #4a2412 28%); stroke-width: 0.7 }
.hair { fill: var(--hair) }
.cheeks { stroke: #ee5f62; stroke-width: 4.5; opacity: 0.3 }
.whites { stroke: #fff; stroke-width: 0; transition: stroke-width 0.3s }
.pupils { stroke: var(--line); stroke-width: 3.4 }
.brows, .mouth, .glasses { fill: none; stroke: var(--line); stroke-width: 1.3 }
.brows { opacity: 0 }
.glasses { stroke-width: 1 }
.shoulders { fill: var(--wool) }
.zigzag { fill: none; stroke: #fff; stroke-width: 1.1; opacity: 0.55 }
.collar rect { fill: color-mix(in srgb, var(--wool), #fff 14%) }
.collar rect, .collar path { stroke: color-mix(in srgb, var(--wool), #000 22%); stroke-width: 0.7 }
.collar { transform-origin: 0 22px }
.head, .collar { transition: transform 0.45s cubic-bezier(0.3, 1.5, 0.6, 1) }

:is(.is-uneasy, .is-hiding) .brows { opacity: 1 }
:is(.is-uneasy, .is-hiding) .whites { stroke-width: 7.5 }

/* They wait until they've arrived and found nobody there. */
.is-hiding :is(.head, .collar) { transition-delay: 0.6s }
.is-hiding .head { transform: translateY(1.5px) scale(0.92) }
.is-hiding .collar { transform: scale(1.72, 2.05) }

@media (prefers-reduced-motion: no-preference) {
  .is-hiding .head { animation: duck 2.6s calc(0.6s + var(--turn, 0) * 12ms) }
  .is-hiding .pupils { animation: glance 2.4s calc(3s + var(--turn, 0) * 40ms) 2 }
}

@keyframes duck {
  15%, 55% { translate: 0 11px }
}

@keyframes glance {
  10%, 35% { translate: -1.8px 0 }
  50%, 80% { translate: 1.8px 0 }
}
