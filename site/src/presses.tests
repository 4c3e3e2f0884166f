// Clicks and taps that land on something other than what they were meant for.
import test_tabs { BrowserTab, css, wait }
import ./helpers { clock, meddles, open_game, reload_at }
import ./morning { Order }
import ./point { Point, at }
import ./walkthroughs { ridden, ride_to }

with test_tabs

type Pointer = mouse | finger

fn open_window(width: Int, height: Int, pointer: Pointer) -> BrowserTab {
  tab = open_game(has_touch_screen: pointer == :finger)
  tab.resize(width, height)
  tab.set_frame_rate(20)
  tab
}

fn middle_of(tab: BrowserTab, target: Str) -> Point {
  box = tab.bounding_box(target)
  at(box.x + box.width / 2.0, box.y + box.height / 2.0)
}

// These go by a place in the window, whatever has come to be there.
fn put_down(tab: BrowserTab, pointer: Pointer, place: Point) {
  front = css(if tab.count(css("dialog")) == 0 { "html" } else { "dialog" })
  box = tab.bounding_box(front)
  if pointer == :finger {
    tab.finger_down(front, place.x - box.x, place.y - box.y)
  } else {
    tab.point_at(front, place.x - box.x, place.y - box.y)
    tab.pointer_down()
  }
}

fn lift(tab: BrowserTab, pointer: Pointer) {
  if pointer == :finger { tab.finger_up() } else { tab.pointer_up() }
}

fn press_at(tab: BrowserTab, pointer: Pointer, place: Point) {
  put_down(tab, pointer, place)
  lift(tab, pointer)
}

fn two_idle_meddles() -> List<(Int, Order)> {
  [(0, ride_to(385.0, 328.0)), (30, :block), (31, :let_go), (32, :ring)]
}

// Every event has happened by 11:57, so noon is a sixth of a second away.
fn race_to_noon(tab: BrowserTab) {
  reload_at(tab, ridden(:revised, two_idle_meddles(), until: 1770))
  tab.press("p")
}

fn wait_for_noon(tab: BrowserTab) {
  for _ in 0..20 {
    if clock(tab) == "12:00" { return }
    wait(50ms)
  }

  panic("noon never came")
}

fn is_reading_her_noon(tab: BrowserTab) -> Bool {
  clock(tab) == "12:00"
    and tab.texts(css(".noon .meddles")) == ["2 meddles, par 3"]
    and tab.count(css(".errata li")) == 5
}

test "a click on Pause half a second after noon leaves the noon page open" {
  (width, height) = each((800, 600), (1024, 640))
  tab = open_window(width, height, :mouse)
  race_to_noon(tab)
  pause = middle_of(tab, "Pause")
  wait_for_noon(tab)
  wait(500ms)
  press_at(tab, :mouse, pause)
  expect is_reading_her_noon(tab)
  tab.press("escape")
  tab.click("Rewind")
  expect clock(tab) == "11:50" and meddles(tab) == "2 meddles, par 3"

  race_to_noon(tab)
  wait_for_noon(tab)
  wait(1500ms)
  tab.click("Ride it again")
  expect clock(tab) == "9:00" and meddles(tab) == "0 meddles, par 3"
}

test "a finger that goes down on Pause at 11:57 and lifts after noon leaves the noon page open" {
  tab = open_window(390, 664, :finger)
  race_to_noon(tab)
  expect clock(tab) == "11:57"
  put_down(tab, :finger, middle_of(tab, "Pause"))
  wait(each(250ms, 2s))
  expect clock(tab) == "12:00"
  lift(tab, :finger)
  expect is_reading_her_noon(tab)
  tab.reload()
  expect clock(tab) == "12:00" and meddles(tab) == "2 meddles, par 3"
}
