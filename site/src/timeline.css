.timeline { display: grid; grid-template-columns: auto 1fr; column-gap: 12px; margin: auto 0 0; padding: 8px 10px 0 0; border-top: 1px solid var(--rule) }
.cast button { display: flex; align-items: center; gap: 3px; min-height: 0; padding: 0; color: var(--ink); font-size: 14px; opacity: 1 }
.cast :global(svg) { width: auto; height: 100%; aspect-ratio: 40 / 44 }
.cast button:enabled:hover { text-decoration: underline }

#lanes { width: 100%; overflow: visible; clip-path: inset(0 -20px); cursor: ew-resize; touch-action: pan-y; user-select: none }
.past { fill: rgb(90 60 20 / 0.1) }
.now { fill: var(--red-ink) }
.hour { fill: var(--rule) }
.hour-name { fill: var(--faded-ink); font-size: 12px; text-anchor: middle }

.span { transition: x 0.35s, width 0.35s }
.span.engaged { opacity: 0.3 }
.meeting, .ties { color: var(--ink); transition: translate 0.35s }
.ties { fill: var(--ink); stroke: var(--ink) }
.leader { stroke-dasharray: 1 2; stroke-linecap: round }
.meeting circle { fill: #fffdf5; stroke: var(--ink) }
.meeting.happened { color: var(--paper) }
.meeting.happened circle { fill: var(--ink) }
.meeting text { fill: var(--ink); font-size: 12px; paint-order: stroke; stroke: var(--paper); stroke-width: 3.5; stroke-linejoin: round }
.meeting .before { text-anchor: end }

figcaption { display: flex; grid-column: 1 / -1; gap: 14px; margin: 3px 0 0; color: var(--faded-ink); font-size: 13px; font-style: italic }
.key::before { content: ""; display: inline-block; width: 18px; margin-right: 5px; border-top: 4px solid; vertical-align: middle }
.key.waiting::before { border-top-width: 1px }
.end { margin-left: auto }
