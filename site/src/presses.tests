// Clicks and taps that land on something other than what they were meant for.
import test_tabs { BrowserTab, css, wait }
import ./editions { Edition }
import ./helpers {
  all_that_is_kept, clock, meddles, open_game, open_reprint, reload_at, skip_to_noon,
  stays_paused_at, turn_to,
}
import ./morning { Cue }
import ./point { Point, at }
import ./walkthroughs { ridden, ride_to }

with test_tabs

type Pointer = mouse | finger

fn open_window(width: Int, height: Int, pointer: Pointer) -> BrowserTab {
  tab = open_game(has_touch_screen: pointer == :finger)
  tab.resize(width, height)
  tab
}

fn middle_of(tab: BrowserTab, target: Str) -> Point {
  box = tab.bounding_box(target)
  at(box.x + box.width / 2.0, box.y + box.height / 2.0)
}

// A step needs a target, so a place in the window is measured from whatever is in front.
fn aim(tab: BrowserTab, place: Point) -> (Text, F64, F64) {
  front = css(if tab.count(css("dialog")) == 0 { "html" } else { "dialog" })
  box = tab.bounding_box(front)
  (front, place.x - box.x, place.y - box.y)
}

fn put_down(tab: BrowserTab, pointer: Pointer, place: Point) {
  (front, x, y) = aim(tab, place)
  if pointer == :finger {
    tab.finger_down(front, x, y)
  } else {
    tab.point_at(front, x, y)
    tab.pointer_down()
  }
}

fn lift(tab: BrowserTab, pointer: Pointer) {
  if pointer == :finger { tab.finger_up() } else { tab.pointer_up() }
}

fn press_at(tab: BrowserTab, pointer: Pointer, place: Point) {
  put_down(tab, pointer, place)
  lift(tab, pointer)
}

fn two_idle_meddles() -> List<Cue> {
  [Cue(0, ride_to(385.0, 328.0)), Cue(30, :block), Cue(31, :let_go), Cue(32, :ring)]
}

// Every event has happened by 11:57, so the clock races, and noon is a moment away.
fn race_to_noon(tab: BrowserTab, orders: List<Cue> = two_idle_meddles()) {
  reload_at(tab, ridden(:revised, orders, until: 1770))
  tab.press("p")
}

fn wait_for_noon(tab: BrowserTab) {
  for _ in 0..50 {
    if clock(tab) == "12:00" { return }
    wait(50ms)
  }

  panic("noon never came")
}

fn is_reading_her_noon(tab: BrowserTab) -> Bool {
  clock(tab) == "12:00"
    and tab.texts(css(".noon .meddles")) == ["2 meddles, par 3"]
    and tab.count(css(".errata li")) == 5
}

test "a click on Pause half a second after noon leaves the noon page open" {
  (width, height) = each((800, 600), (1024, 640))
  tab = open_window(width, height, :mouse)
  race_to_noon(tab)
  pause = middle_of(tab, "Pause")
  wait_for_noon(tab)
  wait(500ms)
  press_at(tab, :mouse, pause)
  expect is_reading_her_noon(tab)
  tab.press("escape")
  tab.click("Rewind")
  expect clock(tab) == "11:50" and meddles(tab) == "2 meddles, par 3"

  race_to_noon(tab)
  wait_for_noon(tab)
  wait(1500ms)
  tab.click("Ride it again")
  expect clock(tab) == "9:00" and meddles(tab) == "0 meddles, par 3"
}

test "a finger that goes down on Pause at 11:57 and lifts after noon leaves the noon page open" {
  tab = open_window(390, 664, :finger)
  tab.set_frame_rate(30)
  race_to_noon(tab)
  expect clock(tab) == "11:57"
  put_down(tab, :finger, middle_of(tab, "Pause"))
  wait(each(250ms, 2s))
  expect clock(tab) == "12:00"
  lift(tab, :finger)
  expect is_reading_her_noon(tab)
  tab.reload()
  expect clock(tab) == "12:00" and meddles(tab) == "2 meddles, par 3"
}

fn shown_and_kept(tab: BrowserTab) -> (List<Text>, List<(Text, Text?)>) {
  (tab.texts(css("dialog h2, .score, .ribbon, .clock, .tally, .of-time")), all_that_is_kept(tab))
}

fn race_to_noon_again(tab: BrowserTab) {
  for key in ["escape", ",", "p"] { tab.press(key) }
}

// A win has the most buttons. Enter would press one that had been given the focus.
test "none of the noon page's buttons takes a press that began before it had been open a second" {
  set_time_limit(120s)
  (pointer, width, height) = each((Pointer.mouse, 800, 600), (Pointer.finger, 390, 664))
  tab = open_window(width, height, pointer)
  race_to_noon(tab, Edition.revised.par_morning())
  wait_for_noon(tab)
  untouched = shown_and_kept(tab)
  places = ["Back to the map", "Ride it again", "Show me", "On to Reprint 1"].map(
    button => middle_of(tab, button)
  )

  for delay in [0s, 950ms] {
    wait(delay)
    for place in places { press_at(tab, pointer, place) }
    tab.press("enter")
    expect shown_and_kept(tab) == untouched
  }

  // Each of these is held until the second is over. The first begins in it, and the rest before it.
  for i, place in [places[1]] + places {
    if i > 0 { race_to_noon_again(tab) }
    put_down(tab, pointer, place)
    wait(2s)
    lift(tab, pointer)
    expect shown_and_kept(tab) == untouched
  }

  race_to_noon_again(tab)
  wait_for_noon(tab)
  wait(1s)
  press_at(tab, pointer, places[1])
  expect clock(tab) == "9:00"
}

fn slide_to(tab: BrowserTab, pointer: Pointer, place: Point) {
  (front, x, y) = aim(tab, place)
  if pointer == :finger { tab.finger_move(front, x, y) } else { tab.point_at(front, x, y) }
}

test "a press that's under way when any dialog opens does nothing more, wherever it goes" {
  set_time_limit(120s)
  (pointer, opener) = (each(Pointer.all), each("Play", "Reprints", "How to play"))
  tab = open_window(1280, 800, pointer)
  for (target, slides) in [(css("#town"), false), (css("#lanes"), true), ("Rewind", false)] {
    reload_at(tab, ridden(:revised, two_idle_meddles(), until: 1770))

    // The timeline's far end is still to come, so a mouse that goes down there moves nothing.
    box = tab.bounding_box(target)
    place = at(box.x + box.width - 2.0, box.y + box.height / 2.0)
    put_down(tab, pointer, place)
    tab.press_in(opener, "enter")
    wait(2s)
    before = shown_and_kept(tab)
    expect tab.count(css("dialog")) == 1
    if slides { slide_to(tab, pointer, place - at(60.0, 0.0)) }
    lift(tab, pointer)
    expect shown_and_kept(tab) == before

    // Nor is the timeline left holding on to a mouse that has let go.
    tab.press("escape")
    time = clock(tab)
    tab.hover(css("#lanes"))
    expect clock(tab) == time
  }
}

test "once the noon page is closed, or if she opened it herself, a press counts at once" {
  tab = open_window(800, 600, :mouse)
  race_to_noon(tab)
  wait_for_noon(tab)
  tab.press("escape")
  tab.click("Read it")
  tab.click("Ride it again")
  expect clock(tab) == "9:00"
}

test "the keys work in the noon page's first second, even after a click that it ignored" {
  tab = open_window(800, 600, :mouse)
  race_to_noon(tab)
  wait_for_noon(tab)
  tab.click("Show me")
  for key in ["tab", "tab", each("enter", "space")] { tab.press(key) }
  expect clock(tab) == "9:00" and not tab.is_visible("Demonstration")
}

fn press_twice(tab: BrowserTab, pointer: Pointer, target: Str) {
  place = middle_of(tab, target)
  press_at(tab, pointer, place)
  wait(150ms)
  press_at(tab, pointer, place)
  wait(1s)
}

test "a double click on Close leaves the morning alone, and two on Rewind count as two" {
  tab = open_window(1366, 650, :mouse)
  reload_at(tab, ridden(:revised, [Cue(600, :ring)], until: 1200))
  tab.click("Reprints")
  press_twice(tab, :mouse, "Close")
  expect stays_paused_at(tab, "11:00") and meddles(tab) == "1 meddle, par 3"
  tab.reload()
  expect stays_paused_at(tab, "11:00") and meddles(tab) == "1 meddle, par 3"
  press_twice(tab, :mouse, "Rewind")
  expect stays_paused_at(tab, "10:40")
}

test "a double click opens the list, and another opens a reprint as it was left" {
  tab = open_window(1280, 800, :mouse)
  reload_at(tab, ridden(:reprint(22), [], until: 900))
  for _ in 0..3 { tab.click("Rewind") }
  turn_to(tab, :notes)
  press_twice(tab, :mouse, "Reprints")
  expect tab.count(css(".shelf")) == 1
  press_twice(tab, :mouse, css("#reprint-22"))
  expect open_reprint(tab) == ["Reprint 22"] and stays_paused_at(tab, "10:00")
  tab.press(".")
  expect clock(tab) == "10:01"
}

test "a double click starts a demonstration, and another goes back to her noon" {
  set_time_limit(120s)
  tab = open_window(1280, 800, :mouse)
  race_to_noon(tab, [])
  wait_for_noon(tab)
  wait(2s)
  press_twice(tab, :mouse, "Show me")
  expect tab.is_visible("Demonstration") and tab.is_visible("Pause")
  skip_to_noon(tab)
  press_twice(tab, :mouse, css(".noon button", text: "Back to my morning"))
  expect clock(tab) == "12:00"
  expect tab.texts(css(".score > *")) == ["Revised Edition", "0 meddles, par 3"]
}

// Each step opens or closes a dialog, and between them they have every way to do so.
const tours: List<List<Text>> = [
  ["How to play", "Close", "How to play", "outside", "Reprints", "Close", "Reprints", "outside"],
  ["Read it", "Back to the map", "Read it", "Show me", "Back to my morning", "Ride it again"],
  ["Read it", "On to Reprint 1", "Reprints", "#reprint-45"],
]

// A hand isn't quite still. Outside either dialog, this place is on the map.
test "whichever click or tap opens or closes a dialog, a second one there does nothing" {
  set_time_limit(120s)
  (pointer, tour) = (each(Pointer.all), each(tours))
  tab = open_window(1366, 650, pointer)
  race_to_noon(tab, Edition.revised.par_morning())
  wait_for_noon(tab)
  tab.press("escape")
  if tour.has("outside") { tab.press("z") }

  for step in tour {
    place = if step == "outside" {
      at(150.0, 300.0)
    } else {
      middle_of(tab, if step.starts_with("#") { css(step) } else { step })
    }

    dialogs = tab.count(css("dialog"))
    press_at(tab, pointer, place)
    expect tab.count(css("dialog")) == 1 - dialogs
    for (delay, drift) in [(100ms, at(0.0, 0.0)), (390ms, at(-8.0, 6.0))] {
      wait(delay)
      before = shown_and_kept(tab)
      press_at(tab, pointer, place + drift)
      expect shown_and_kept(tab) == before
    }

    wait(1s)
  }
}

test "a press counts if it's elsewhere, or half a second later, or if a key closed the dialog" {
  pointer = each(Pointer.all)
  tab = open_window(1280, 800, pointer)
  on_the_map = at(100.0, 300.0)
  for way in ["elsewhere", "later", "key"] {
    tab.press_in("How to play", "enter")
    expect tab.count(css("[aria-label=Play]")) == 1
    if way == "key" {
      put_down(tab, pointer, on_the_map)
      tab.press("escape")
      lift(tab, pointer)
    } else {
      press_at(tab, pointer, on_the_map)
    }

    if way == "later" { wait(500ms) }
    press_at(tab, pointer, on_the_map + at(0.0, if way == "elsewhere" { 40.0 } else { 0.0 }))
    expect tab.is_visible("Pause")
    wait(1s)
  }
}
