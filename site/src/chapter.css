p, h2, ol { margin: 0 }
.running-head { display: flex; justify-content: space-between; border-bottom: 1px solid var(--rule); color: var(--faded-ink); font-size: 14px; font-variant: small-caps; letter-spacing: 0.06em }
h2 { font-size: 23px; font-weight: normal; line-height: 1.2; text-align: center }

.opening { margin-block: 4px; font-size: 17px; line-height: 1.35 }
.opening::first-letter { float: left; margin: 4px 6px 0 0; color: var(--red-ink); font-size: 3em; line-height: 0.75 }

.claims { display: grid; gap: 5px; padding: 0; list-style: none }
li { display: grid; grid-template-columns: 26px 1fr; color: var(--green-ink) }
li.wrong { color: var(--red-ink) }
.mark { grid-row: span 2 }
.mark :global(svg) { width: 20px; height: 20px; stroke-width: 3 }
.sentence { color: var(--ink); font-size: 15.5px; line-height: 20px }
.wrong .sentence { text-decoration: underline wavy rgb(156 47 36 / 0.55) 1px; text-underline-offset: 3px; text-decoration-skip-ink: none }

.times { display: flex; gap: 14px; font-size: 13.5px; line-height: 19px }
.timing { display: flex; align-items: center; gap: 4px; font-style: italic; font-variant-numeric: lining-nums }
.timing.happened { font-style: normal; font-weight: bold }
.timing :global(svg) { width: 13px; height: 13px }

.marginal-note { padding: 5px 10px; border-left: 2px solid var(--blue-ink); background: rgb(43 74 139 / 0.06); color: var(--blue-ink); font-size: 15.5px; font-style: italic; line-height: 1.25 }

/* In a short window the timeline matters more than the heading, and in a tall one there's room to breathe.
   Here and below, the width is layout.stet's least_spread_width. */
@media (max-height: 790px) and (min-width: 1070px) {
  h2:not(:has(+ .opening)) { position: absolute; clip-path: inset(50%) }
}

/* Under the map, what's needed for playing comes first. */
@media (max-width: 1069px) {
  .running-head, h2, .opening { order: 1 }
}

@media (min-height: 900px) and (min-width: 1600px) {
  h2 { margin-block: 12px; font-size: 28px }
  .claims { gap: 12px }
  .opening, .sentence, .marginal-note { font-size: 18px; line-height: 24px }
  .times { font-size: 15px }
}
