.stage { position: relative; user-select: none }
#town { position: absolute; inset: 0; width: 100%; cursor: pointer; will-change: transform }
text { text-anchor: middle }

.trail { fill: none; stroke-width: 3; stroke-linecap: round; stroke-dasharray: 0.1 7; opacity: 0.85 }

.signboard { color: var(--ink) }
.signboard rect { fill: #fffdf5; stroke: var(--ink); transition: fill 0.4s }
.signboard text { fill: currentColor; font-size: 13.5px; font-weight: bold }
.signboard.happened { color: var(--paper) }
.signboard.happened rect { fill: var(--ink) }

.townsfolk, .rider { transition: translate 0.14s linear }
.running .moving { --gait: running }
.body { transform: translateY(4px) scale(1.15) }
.body.left { transform: translateY(4px) scale(-1.15, 1.15) }
.done { opacity: 0.55 }
.shadow { fill: rgb(51 39 30 / 0.2) }
.halo { fill: rgb(255 214 64 / 0.6); stroke: #b8860b }
.dash { stroke: var(--ink); stroke-linecap: round }
.name { font-size: 13px; font-weight: bold; paint-order: stroke; stroke: #fffdf5; stroke-width: 3.5; stroke-linejoin: round }

.remark path { fill: #fffdf5; stroke: var(--ink) }
.remark text { fill: var(--ink); font-size: 13px; font-weight: bold }
.surprised .remark path, .stuck .remark path { fill: var(--red-ink) }
.surprised .remark text, .stuck .remark text { fill: #fffdf5 }
