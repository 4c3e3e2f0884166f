.noon { width: min(940px, 100vw - 20px); max-width: none; padding: 20px 30px 0; border: 0; background: var(--paper); color: var(--ink) }
.noon::backdrop { background: rgb(20 30 27 / 0.7) }
h2, h3, p, ol, ul { margin: 0 }
h2 { font-size: 27px; font-weight: normal; text-align: center }
h2:focus { outline: none }
.score { display: flex; flex-wrap: wrap; justify-content: center; gap: 0 18px; margin-bottom: 14px; padding-bottom: 8px; border-bottom: 3px double var(--rule); font-size: 17px; font-variant-numeric: lining-nums }
.score > span { display: flex; align-items: center; gap: 4px }
.demonstration { padding-inline: 10px; border-radius: 4px; background: var(--blue-ink); color: #fffdf5 }
h3 { margin-bottom: 10px; font-size: 18px; font-variant: small-caps; font-weight: normal; letter-spacing: 0.08em; text-align: center }

.facing { display: grid; grid-template-columns: 1fr 1fr; font-size: 16px; line-height: 1.3 }
.facing > section:first-child { padding-right: 26px; border-right: 1px solid var(--rule) }
.facing > section:last-child { padding-left: 26px }

.written { display: grid; gap: 6px; padding-left: 1.4em }
.written li, .chronicle li, .errata li { margin: 0 }
.written .wrong { color: var(--red-ink); text-decoration: line-through 1px }

.chronicle { display: grid; grid-template-columns: minmax(2.6em, auto) 16px 1fr; gap: 7px 8px; padding: 0; list-style: none }
.chronicle li { display: grid; grid-column: 1 / -1; grid-template-columns: subgrid }
.chronicle time { font-weight: bold; font-variant-numeric: lining-nums; text-align: right }
.chronicle :global(svg) { width: 16px; height: 16px; margin-top: 2px }
.chronicle small { display: block; color: var(--faded-ink); font-size: 13.5px; font-style: italic }
.unhappened { margin-top: 10px; font-style: italic; text-align: center }

.slip { position: relative; margin: 26px 8px 10px; padding: 16px 18px; background: #fffefa; box-shadow: 0 3px 10px rgb(60 40 10 / 0.35); font-size: 15px; rotate: -1.4deg }
.slip::before { content: ""; position: absolute; top: -10px; left: calc(50% - 45px); width: 90px; height: 20px; background: rgb(214 190 130 / 0.6); rotate: 2deg }
.errata { display: grid; gap: 5px; padding: 0; list-style: none }
.none { text-align: center }
.unearned { margin-bottom: 14px; color: var(--blue-ink); font-size: 16px; font-style: italic; line-height: 1.3 }
.stamp { width: fit-content; margin: 14px auto 4px; padding: 2px 14px; border: 4px double; color: var(--green-ink); font-size: 25px; font-weight: bold; letter-spacing: 0.1em; text-transform: uppercase; rotate: -5deg }

footer { position: sticky; bottom: 0; display: flex; flex-wrap: wrap; justify-content: end; gap: 8px; margin: 0; padding: 12px 0 16px; background: var(--paper) }
footer button { font-size: 16px }
footer button:not(.primary, .ghost) { border: 1px solid var(--rule); background: none }

@media (prefers-reduced-motion: no-preference) {
  .chronicle li { animation: print 0.3s backwards }
  .slip { animation: tip-in 0.45s 0.7s backwards }
  .stamp { animation: stamp 0.2s 1.3s backwards ease-in }
}

@keyframes print { from { opacity: 0 } }
@keyframes tip-in { from { opacity: 0; translate: 0 -24px; rotate: 4deg } }
@keyframes stamp { from { opacity: 0; scale: 2.2 } }

@media (max-width: 700px) {
  .noon { padding-inline: 14px }
  h2 { font-size: 21px }
  .facing { grid-template-columns: 1fr; gap: 16px }
  .facing > section:nth-child(n) { padding: 0; border: 0 }
}
