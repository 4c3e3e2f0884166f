.shelf { width: min(760px, 100vw - 20px); max-width: none; padding: 0 18px; scroll-padding-block: 70px; background: var(--paper); color: var(--ink) }
h2 { position: sticky; top: 0; margin: 0; padding-block: 14px 4px; background: var(--paper); font-size: 25px; font-weight: normal; text-align: center }
p { margin: 0 0 10px; color: var(--faded-ink); font-style: italic; text-align: center }

ol { display: grid; gap: 4px; margin: 0; padding: 3px; list-style: none }
li { display: grid; margin: 0 }

/* Each par's fifteen stand a little apart. */
li:is(:nth-child(15n), :nth-child(15n - 1), :nth-child(15n - 2), :nth-child(15n - 3), :nth-child(15n - 4)) { margin-bottom: 8px }

li button { display: grid; align-content: center; justify-items: center; gap: 0; min-height: 44px; padding: 2px; border: 1px solid var(--rule); border-radius: 3px; background: #fffdf5; color: var(--ink); font-size: 15px; font-variant-numeric: lining-nums; line-height: 1.15; text-align: center; white-space: normal }
li button:hover { background: #fdf0c2 }
li button[aria-current="page"] { border-color: var(--red-ink); box-shadow: inset 0 0 0 1px var(--red-ink) }
.marks { display: flex; flex-wrap: wrap; align-items: center; justify-content: center; gap: 0 7px; color: var(--green-ink); font-size: 13px }
.par { color: var(--faded-ink); font-style: italic }

footer { position: sticky; bottom: 0; margin: 0; padding-block: 8px 12px; border-top: 1px solid var(--rule); background: var(--paper) }

@media (max-width: 600px) {
  .shelf { padding-inline: 6px }
  li button { font-size: 13px }
}
