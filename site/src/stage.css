.frame { position: relative }
#window { overflow: auto hidden; scrollbar-width: none; outline: 1.5px solid var(--ink) }
.stage { position: relative; min-width: var(--least-map-width); user-select: none }
#town { position: absolute; inset: 0; width: 100%; cursor: pointer; touch-action: manipulation; -webkit-tap-highlight-color: transparent; will-change: transform }
text { text-anchor: middle }

.swipe-hint { display: none; align-items: center; justify-content: space-between; margin: 0 -1.5px; padding: 1px 4px; background: var(--ink); color: var(--paper); font-size: 14px; font-style: italic }

/* This is layout.stet's least_map_width, and 8 on each side. */
@media (width < 636px) {
  .swipe-hint { display: flex }
}

.demonstration #window { outline: 4px solid var(--blue-ink) }
.demonstration #town { cursor: default }
.ribbon { position: absolute; z-index: 1; top: -8px; left: 50%; margin: 0; padding: 0 14px; border-radius: 0 0 5px 5px; background: var(--blue-ink); color: #fffdf5; font-size: 14px; font-weight: bold; letter-spacing: 0.08em; line-height: 20px; translate: -50% }

.trail { fill: none; stroke-width: 3; stroke-linecap: round; stroke-dasharray: 0.1 7; opacity: 0.85 }

.signboard { color: var(--ink) }
.signboard rect { fill: #fffdf5; stroke: var(--ink); transition: fill 0.4s }
.signboard text { fill: currentColor; font-size: 13.5px; font-weight: bold }
.signboard.happened { color: var(--paper) }
.signboard.happened rect { fill: var(--ink) }

.townsfolk, .name-tag, .rider { transition: translate 0.14s linear }
.running .moving { --gait: running }
.body { transform: translateY(4px) scale(1.15) }
.body.left { transform: translateY(4px) scale(-1.15, 1.15) }
.done { opacity: 0.55 }
.shadow { fill: rgb(51 39 30 / 0.2) }
.halo { fill: rgb(255 214 64 / 0.6); stroke: #b8860b }
.dash { stroke: var(--ink); stroke-linecap: round }
.name-tag path { stroke-width: 1.3 }
.name { font-size: 13px; font-weight: bold; paint-order: stroke; stroke: #fffdf5; stroke-width: 3.5; stroke-linejoin: round }

.remark path { fill: #fffdf5; stroke: var(--ink) }
.remark text { fill: var(--ink); font-size: 13px; font-weight: bold }
.hurrying .remark path { fill: #ffd640 }
.surprised .remark path, .stuck .remark path { fill: var(--red-ink) }
.surprised .remark text, .stuck .remark text { fill: #fffdf5 }

.way { fill: none; stroke: #ffd640; stroke-width: 7; stroke-linecap: round; stroke-linejoin: round; opacity: 0.55 }
.destination { fill: #ffd640; stroke: #b8860b }
.rope { stroke: #7a5224; stroke-width: 2.5; transition: d 0.14s linear }
.peal { fill: rgb(255 214 64 / 0.25); stroke: #b8860b; stroke-width: 2; transform-box: fill-box; transform-origin: center }
.barrier { stroke: var(--ink); stroke-linecap: round }
.barrier rect { fill: #fffdf5 }
.trestle { stroke-width: 2 }
.stripes { stroke: #c5302a; stroke-width: 8; stroke-linecap: butt; stroke-dasharray: 8.43 }

@media (prefers-reduced-motion: no-preference) {
  #window { scroll-behavior: smooth }
  .peal { animation: peal 1.2s ease-out forwards }
}

@keyframes peal { from { scale: 0.1 } 25% { scale: 1; opacity: 1 } to { opacity: 0 } }

.pencil path { fill: none; stroke: var(--blue-ink); stroke-width: 2.2; stroke-linecap: round }
.pencil text { fill: var(--blue-ink); font-size: 18px; font-style: italic; font-weight: bold; paint-order: stroke; stroke: #fffdf5; stroke-width: 4; stroke-linejoin: round }

.fanfare { color: var(--ink) }
.medal { fill: #ffd640; stroke: var(--ink); stroke-width: 1.5 }
.rays { fill: none; stroke: var(--red-ink); stroke-width: 12; stroke-dasharray: 2.2 9.97 }

@media (prefers-reduced-motion: no-preference) {
  .fanfare { animation: fanfare 0.5s cubic-bezier(0.3, 1.8, 0.5, 1) }
}

@keyframes fanfare { from { scale: 0; translate: 0 50px } }
