header { display: flex; align-items: end; gap: 0 18px; color: var(--paper) }
h1 { margin: 0 auto 4px 0; font-size: 23px; font-style: italic; font-weight: normal; line-height: 1.2; white-space: nowrap }

/* The editions are bookmarks that stand up out of the book. */
nav { display: flex; gap: 3px }
nav button { flex: none; gap: 4px; min-height: 30px; padding: 0 11px; border: 0; border-radius: 5px 5px 0 0; background: #5d221b; color: #f0dfbd; font-size: 15px }
nav button:hover { background: #7c2f25 }
nav button[aria-current="page"] { background: var(--paper); color: var(--ink) }

.tools { display: flex }
.tools button { min-height: 32px; padding: 0 8px; border: 0; background: none; box-shadow: none; color: var(--paper) }
.tools button:hover { background: rgb(255 255 255 / 0.12) }
.tools :global(svg) { width: 20px; height: 20px }

.help { width: min(560px, 100vw - 20px); padding-bottom: 0; background: var(--paper); color: var(--ink); font-size: 16px; line-height: 1.35 }
.help p, .help ul { margin-block: 10px; color: inherit }

/* Close has the focus, and the browser would otherwise scroll down to it. */
.help footer { position: sticky; bottom: 0; margin: 0; padding-block: 12px 16px; background: var(--paper) }

/* Beside the title, six tabs and their ticks and stars have only just room. */
@media (max-width: 1199px) {
  header { column-gap: 8px }
  h1 { font-size: 20px }
  nav button { gap: 2px; padding-inline: 8px }
}

/* In a window narrower than layout.stet's least_spread_width, the tabs go under the title. */
@media (max-width: 1069px) {
  header { flex-wrap: wrap; padding-inline: 8px; column-gap: 0 }
  nav { order: 1; flex-wrap: wrap; width: 100% }
}

/* On a phone a tab's name takes two lines, so that they all fit in a row. */
@media (max-width: 600px) {
  nav button { flex: 1 1 min-content; flex-wrap: wrap; gap: 0 2px; padding: 3px 4px; font-size: 14px; line-height: 1.1; white-space: normal }
}
