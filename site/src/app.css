/* The page is a book lying open on a desk, with the map on its left leaf and the text on its right. */
.desk {
  /* The map is as large as the window's height and width both allow. app.stet sets the variables that aren't set here. */
  --above-and-below-map: 182px;
  --width-for-height: max((100dvh - var(--above-and-below-map)) * var(--town-width) / var(--town-height), var(--least-map-width));
  --map-width: min(var(--width-for-height), max(100vw - var(--beside-map), var(--least-map-width)), 1400px);
  display: grid;
  place-content: center;
  gap: 6px;
  min-height: 100dvh;
  padding: 6px 0 14px;
  background: radial-gradient(ellipse at 50% 30%, #35504a, var(--cloth) 75%);
  color: var(--ink);
}

.spread {
  display: grid;
  grid-template-columns: calc(var(--map-width) + 28px) clamp(390px, 100vw - var(--map-width) - 70px, 500px);
  min-height: min(100dvh - 62px, 690px);
  border-radius: 3px;
  box-shadow: 0 2px 0 #d9cba6, 0 4px 0 #b7a67f, 0 0 0 6px #5d221b, 0 14px 34px rgb(0 0 0 / 0.5);
  background: var(--paper);
}

.map-leaf { display: grid; grid-template-columns: minmax(0, 1fr); align-content: center; padding: 10px 16px 4px 12px; background: linear-gradient(to left, rgb(90 60 20 / 0.22), transparent 16px) }
.caption-row { display: flex; justify-content: center; align-items: center; gap: 10px; height: 36px; font-size: 17px }
.caption-row button { font-size: inherit }
.caption { margin: 0; font-style: italic; line-height: 1.05; text-align: center }

/* The text takes its height from the map beside it, and scrolls if that isn't enough. */
.text-leaf {
  display: flex;
  flex-direction: column;
  gap: 9px;
  contain: size;
  overflow-y: auto;
  padding: 10px 18px 10px 22px;
  background: linear-gradient(to right, rgb(90 60 20 / 0.3), transparent 20px);
}

/* In a window narrower than layout.stet's least_spread_width, the text goes under the map. */
@media (max-width: 1069px) {
  .desk { grid-template-columns: minmax(0, 1fr); place-content: start stretch }
  .spread { grid-template-columns: minmax(0, 1fr); border-radius: 0 }
  .map-leaf, .text-leaf { contain: none; padding: 8px; background: none }
  .map-leaf { grid-template-columns: minmax(0, var(--width-for-height)); justify-content: center }
  .text-leaf { overflow: visible; padding-inline: 14px }
  .caption-row { font-size: 15.5px }
}
