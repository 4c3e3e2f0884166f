.controls { display: grid; grid-template-columns: 1fr auto 1fr; align-items: center; gap: 2px 12px; container-type: inline-size }
.group { display: flex; gap: 6px }
.of-time { justify-content: end }
.clock { min-width: 2.6em; font-size: 30px; line-height: 1; text-align: center; font-variant-numeric: lining-nums tabular-nums }
.tally { display: flex; grid-column: 1 / -1; flex-wrap: wrap; justify-content: center; gap: 0 14px; margin: 0; font-size: 14px; line-height: 16px; font-variant-numeric: lining-nums; white-space: nowrap }
.warning { color: var(--blue-ink); font-weight: bold }
.course { color: var(--red-ink) }
.course.all { color: var(--green-ink) }

button { gap: 6px; min-height: 40px; padding-inline: 10px; border: 1px solid var(--ink); background: #fffdf5; color: var(--ink); font-size: 16px }
button:hover { background: #fdf0c2 }
.of-time button { border-color: var(--rule); background: none }
.of-time button:hover { background: #efe3c4 }
.group button.inviting { background: #ffd640 }
.controls .group button[aria-pressed="true"] { background: var(--ink); color: var(--paper) }
.group .back { border-color: var(--blue-ink); background: var(--blue-ink); color: #fffdf5 }
.ways-out button { line-height: 1.1; white-space: normal }
kbd { padding: 0 4px; border: 1px solid; border-radius: 3px; background: none; box-shadow: none; color: inherit; font: 11px/1.4 var(--font-sans); opacity: 0.7 }

@container (max-width: 830px) {
  kbd { display: none }
}

@container (max-width: 670px) {
  .of-time .label { display: none }
}

@container (max-width: 520px) {
  .group { gap: 4px }
  .clock { font-size: 22px }
  button { flex-direction: column; gap: 0; min-width: 34px; min-height: 48px; padding: 0; font-size: 14px }
  .group button { flex: 1 }
  .group .back { flex: 1.6 }
}
