import test_tabs { BrowserTab, css, wait }
import ./editions { Edition }
import ./helpers {
  are_legible, block_the_middle_bridge, caption, clock, come_back_to, open_game, wait_until,
}
import ./walkthroughs { ridden }

with test_tabs

fn first_walk(tab: BrowserTab, actor: Str) -> Text? {
  tab.attribute(css("#lanes [data-actor={actor}] .traveling"), "width")
}

fn point_at_minute(tab: BrowserTab, minute: F64) {
  tab.point_at(css("#lanes"), tab.bounding_box(css("#lanes")).width * minute / 180.0, 30.0)
}

// Of the morning's 1,800 beats, the Messenger's walk takes 317, or 547 if he's turned back.
test "a detour lengthens the Messenger's lane and not the Mayor's, and moves the Ban along" {
  tab = open_game()
  expect first_walk(tab, "messenger") == "17.61%" and first_walk(tab, "mayor") == "27.33%"
  block_the_middle_bridge(tab)
  expect first_walk(tab, "messenger") == "30.39%" and first_walk(tab, "mayor") == "27.33%"
  expect (tab.attribute(css(".meeting", text: "Ban"), "style") else "").contains("30.39%")
}

test "Rewind goes back ten minutes and stops, but not past nine o'clock" {
  tab = open_game()
  tab.click("Play")
  wait_until(tab, "9:14")
  tab.click("Rewind")
  wait(2s)
  expect clock(tab) == "9:04" and tab.is_visible("Play")
  tab.press("z")
  expect clock(tab) == "9:00"
}

test "dragging goes back and forth through what has been, and stops when it's let go" {
  tab = open_game()
  tab.click("Faster")
  wait(4s)
  tab.click("Pause")
  latest = clock(tab)
  expect tab.texts(css(".meeting.happened")) == ["Ban"]

  point_at_minute(tab, 20.0)
  tab.pointer_down()
  expect clock(tab) == "9:20" and tab.count(css(".meeting.happened")) == 0
  point_at_minute(tab, 150.0)
  tab.pointer_up()
  expect clock(tab) == latest
  point_at_minute(tab, 5.0)
  expect clock(tab) == latest
}

test "after a Rewind too many, the keyboard comes forward again with her orders intact" {
  tab = open_game()
  tab.press("p")
  wait_until(tab, "9:05")
  tab.press("b")
  wait_until(tab, "9:08")
  tab.press("z")
  expect clock(tab) == "9:00" and tab.count(css(".barrier")) == 0
  tab.key_down(".")
  for _ in 0..20 { tab.key_repeat(".") }
  tab.key_up(".")
  expect clock(tab) == "9:08" and tab.count(css(".barrier")) == 1
}

test "the keys reach every moment that a drag does, in both directions" {
  set_time_limit(120s)
  tab = open_game()
  block_the_middle_bridge(tab)
  wait_until(tab, "9:08")
  tab.click("Pause")

  var dragged = List<Text>()
  for minute in 0..=9 {
    point_at_minute(tab, F64(minute) + 0.1)
    tab.pointer_down()
    tab.pointer_up()
    dragged.push(tab.screen())
  }

  for minute in reverse 0..=7 {
    tab.press(",")
    expect tab.screen() == dragged[minute]
  }

  for minute in 1..=9 {
    tab.press(".")
    expect tab.screen() == dragged[minute]
  }
}

test "a name on the timeline follows that person, and any order ends the fast-forward" {
  tab = open_game()
  tab.click("Faster")
  expect tab.attribute("Faster", "aria-pressed") == "true"
  tab.click("Follow the Mayor")
  expect caption(tab) == "You’re following the Mayor."
    and tab.attribute("Faster", "aria-pressed") == "false"
}

test "a finger rewinds by sliding sideways, but not by scrolling past" {
  tab = open_game()
  tab.click("Play")
  wait_until(tab, "9:12")
  tab.click("Pause")
  tab.finger_down(css("#lanes"), 3.0, 80.0)
  tab.finger_move(css("#lanes"), 3.0, 30.0)
  tab.finger_up()
  expect clock(tab) == "9:12"

  tab.finger_down(css("#lanes"), 90.0, 40.0)
  tab.finger_move(css("#lanes"), 0.0, 40.0)
  tab.finger_up()
  expect clock(tab) == "9:00"
}

// The Captain waits at the Meadow from beat 410 to 487, and 9:18 is a tenth of the morning.
test "a wait is drawn from the arrival to the event, and the red line is at the present" {
  tab = open_game()
  tab.click("First Draft")
  at_the_meadow = css("#lanes [data-actor=captain] .waiting:nth-of-type(2)")
  expect tab.attribute(at_the_meadow, "x") == "22.78%"
    and tab.attribute(at_the_meadow, "width") == "4.28%"

  tab.click("Play")
  wait_until(tab, "9:28")
  tab.click("Rewind")
  expect tab.attribute(css("#lanes .now"), "x") == "10%"
}

test "at any width, no event's name covers another, a mark, a line or an hour" {
  set_time_limit(120s)
  (edition, is_ridden) = each(
    (Edition.revised, false),
    (Edition.revised, true),
    (Edition.proofs, false),
    (Edition.reprint(60), true),
  )
  trip = ridden(edition, if is_ridden { edition.par_morning() } else { [] }, until: 1700)
  tab = come_back_to(trip)
  for width in [320, 390, 800, 1069, 1070, 1280, 1920] {
    tab.resize(width, 800)
    wait(1s)
    expect tab.count(css(".meeting text")) == trip.forecast.outcome.record.size
    expect are_legible(
      tab,
      ".meeting text",
      ".meeting circle, .ties path, .guest, .hour-name, .cast button",
    )
  }
}
