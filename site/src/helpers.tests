// Ways for the page tests to play the game, and to read the map.
import json
import test_tabs { BrowserTab, css, open_blank_tab, wait }
import ./editions { Edition, originals }
import ./morning { Cue }
import ./point { Point, at }
import ./trip { Trip }
import ./walkthroughs { ridden }

// The sound is off, since a test that makes any has to run in Chromium.
pub fn open_game(browser: Str = "tab", has_touch_screen: Bool = false) -> BrowserTab {
  tab = open_blank_tab(browser: browser)
  if has_touch_screen { tab.add_touch_screen() }
  tab.visit("/")
  tab.store(:local, "muted", "true")
  tab.set_frame_rate(5)
  tab
}

// Opens the game at a morning that was played without the page.
pub fn come_back_to(trip: Trip) -> BrowserTab {
  tab = open_game()
  reload_at(tab, trip)
  tab
}

pub fn reload_at(tab: BrowserTab, trip: Trip) {
  tab.store(:local, "morning/{trip.edition.name()}", json.encode(trip.diary))
  tab.store(:local, "edition", json.encode(trip.edition.name()))
  tab.reload()
}

pub fn all_that_is_kept(tab: BrowserTab) -> List<(Text, Text?)> {
  tab.stored_keys(:local).map(key => (key, tab.stored(:local, key)))
}

// Lives the last beat of a morning on the page, which opens the noon page, and waits out its first
// second.
pub fn finish(tab: BrowserTab, edition: Edition, cues: [Cue]) {
  reload_at(tab, ridden(edition, cues, until: 1799))
  tab.press("p")
  wait(2s)
  expect clock(tab) == "12:00"
}

// She loses with no meddles, and asks to be shown.
pub fn ask_to_be_shown(tab: BrowserTab, edition: Edition) {
  finish(tab, edition, [])
  tab.click("Show me")
}

pub fn watching(edition: Edition) -> BrowserTab {
  tab = open_game()
  ask_to_be_shown(tab, edition)
  tab
}

pub fn clock(tab: BrowserTab) -> Text { tab.texts(css(".clock"))[0] }

pub fn counts(tab: BrowserTab) -> List<Text> { tab.texts(css(".tally > span")) }
pub fn meddles(tab: BrowserTab) -> Text { tab.texts(css(".tally .meddles"))[0] }
pub fn course(tab: BrowserTab) -> Text { tab.texts(css(".tally .course"))[0] }

pub fn open_edition(tab: BrowserTab) -> List<Text> { tab.texts(css("nav [aria-current=page]")) }
pub fn open_reprint(tab: BrowserTab) -> List<Text> { tab.texts(css(".tally b")) }
pub fn ticked(tab: BrowserTab) -> List<Text> { tab.texts(css("nav button:has(.tick)")) }
pub fn starred(tab: BrowserTab) -> List<Text> { tab.texts(css("nav button:has(.star)")) }

// A tab's name changes once it's ticked, but its text doesn't.
pub fn turn_to(tab: BrowserTab, edition: Edition) {
  if edition is :reprint(number) {
    tab.click("Reprints")
    tab.click(css("#reprint-{number}"))
  } else {
    tab.click(css("nav button", text: edition.title()))
  }
}

// Opens each of the five in turn, to see where its morning has got to.
pub fn clocks(tab: BrowserTab) -> List<Text> {
  originals.map(edition => {
    turn_to(tab, edition)
    clock(tab)
  })
}

// Another of the five that have a tab each.
pub fn other_than(edition: Edition) -> Edition {
  if edition.next() is some(next) and next is not :reprint(_) { next } else { :notes }
}

pub fn wait_until(tab: BrowserTab, time: Str) {
  for _ in 0..310 {
    if clock(tab) == time { return }
    wait(400ms)
  }

  panic("the clock never said {time}")
}

// Whether the clock still says this two seconds from now, with no dialog over the game.
pub fn stays_paused_at(tab: BrowserTab, time: Str) -> Bool {
  wait(2s)
  clock(tab) == time
    and tab.is_visible("Play")
    and tab.count(css("dialog, [aria-label=Pause]")) == 0
}

// A figure's style is "translate: Xpx Ypx".
pub fn where_is(tab: BrowserTab, selector: Str) -> Point {
  style = tab.attribute(css(selector), "style") else panic("the figure has no place")
  numbers = style.replace("px", " ").words().list().filter_map(word => word.to_float())
  at(numbers[0], numbers[1])
}

pub fn caption(tab: BrowserTab) -> Text { tab.texts(css(".caption"))[0] }
pub fn note_in_margin(tab: BrowserTab) -> Text { tab.texts(css(".marginal-note"))[0] }

// Clicks the map, at a point in its own units.
pub fn click_map(tab: BrowserTab, x: F64, y: F64) {
  tab.point_at(css("#town"), x, y)
  tab.pointer_down()
  tab.pointer_up()
}

pub fn block_the_middle_bridge(tab: BrowserTab) {
  click_map(tab, 385.0, 328.0)
  wait(2s)
  tab.click("Block")
}

pub fn skip_to_noon(tab: BrowserTab) {
  tab.click("Faster")
  wait(21s)
  expect clock(tab) == "12:00"

  // The noon page takes no click in its first second.
  wait(1s)
}

// Whether every match is wholly inside a window of this size, without scrolling.
pub fn is_in_view(tab: BrowserTab, selector: Str, width: Int, height: Int) -> Bool {
  tab.bounding_boxes(css(selector)).all(box => {
    0.0 <= box.x
      and box.x + box.width <= F64(width)
      and 0.0 <= box.y
      and box.y + box.height <= F64(height)
  })
}

// Only a demonstration has the ribbon. A phone shows just the part of the map that's in #window.
pub fn is_all_for_play_in_view(tab: BrowserTab, width: Int, height: Int) -> Bool {
  parts = "nav button, .ribbon, #window, .caption-row > *, .controls button, .clock, .tally > *"
  is_in_view(tab, parts, width, height) and (width < 800 or is_in_view(tab, "#town", width, height))
}

pub fn tick_every_edition(tab: BrowserTab) {
  tab.store(:local, "progress", `{"vindicated":["notes","draft","proofs","first","revised"]}`)
  tab.store(:local, "bests", `{"meddles":{"notes":1,"draft":1,"proofs":2,"first":2,"revised":3}}`)
}

// Whether each of the names is clear of the rest, and of all the other things, as they're drawn.
pub fn are_legible(tab: BrowserTab, names: Str, others: Str) -> Bool {
  (boxes, obstacles) = (tab.bounding_boxes(css(names)), tab.bounding_boxes(css(others)))
  boxes.all(box => {
    boxes.count(other => box.overlaps(other)) == 1
      and not obstacles.any(other => box.overlaps(other))
  })
}
