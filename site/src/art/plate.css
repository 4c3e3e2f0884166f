.plate { display: block; width: 100% }
path { fill: none; stroke-linejoin: round }
.land { fill: #e6d8b4 }
.country { fill: #d9d7ab }

.bank { stroke: #6f7f74; stroke-width: 54 }
.water { stroke: #abc8c3; stroke-width: 51.5 }
.ripple { stroke: #7ba3a1; stroke-width: 0.8; stroke-dasharray: 26 19 9 31 }

.curb { stroke: #8d7a5b; stroke-width: 19; stroke-linecap: round }
.paving { stroke: #fbf5e3; stroke-width: 16.6; stroke-linecap: round }
.square-edge { fill: #8d7a5b }
.square { fill: #fbf5e3 }
.parapet { stroke: var(--ink); stroke-width: 28 }
.coping { stroke: #cbbb98; stroke-width: 25.5; stroke-dasharray: 9 1.2 }

/* The scenery is paler than the landmarks, which are paler than the people. */
.sketch { stroke: #8a7759; stroke-width: 0.9; stroke-linecap: round }
.walls { fill: #f1e7cb }
.roof { fill: #d7ad8a }
.tint-1 .roof { fill: #d3bd8c }
.tint-2 .roof { fill: #c9a08a }
.leaves { fill: #b3bf8b; stroke: #7c8759 }
.tint-1 .leaves { fill: #a6b788 }
.tuft { stroke: #9fa173 }

text { fill: var(--ink); font-size: 13px; font-style: italic; text-anchor: middle }
.place-name { font-size: 14px; paint-order: stroke; stroke: #ece0bf; stroke-width: 3.5; stroke-linejoin: round }
.river-name { fill: #3f6664; letter-spacing: 2px; text-anchor: start }
.town-name { font-size: 20px; font-style: normal; font-variant: small-caps; letter-spacing: 1px }
.cartouche path, .compass path { fill: #fbf5e3; stroke: var(--ink) }
.compass circle { fill: none; stroke: var(--ink) }
.compass .shaded { fill: #8a7759; stroke: none }
