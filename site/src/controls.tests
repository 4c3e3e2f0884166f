import test_tabs { BrowserTab, css, wait }
import ./commentary { excuse }
import ./helpers {
  block_the_middle_bridge, caption, click_map, clock, come_back_to, course, meddles, open_game,
  reload_at, skip_to_noon, stays_paused_at, turn_to, wait_until, where_is,
}
import ./editions { originals }
import ./morning { Cue, Morning, Refusal }
import ./point { at }
import ./town { Corner, points }
import ./trip { Trip }
import ./story { Actor }
import ./walkthroughs { hauling, left_alone, pass, ridden }

with test_tabs

fn trail(tab: BrowserTab, actor: Str) -> Text {
  tab.attribute(css(".trail[data-actor={actor}]"), "d") else ""
}

test "blocking the bridge turns the Messenger back, and his trail goes by the lower quay" {
  tab = open_game()
  block_the_middle_bridge(tab)
  expect caption(tab) == "You’re blocking the street." and tab.count(css(".barrier")) == 1
  expect not trail(tab, "messenger").contains("445.0 520.0")
  wait_until(tab, "9:18")
  expect caption(tab) == "The Messenger turns back to find another way."
  expect trail(tab, "messenger").contains("445.0 520.0") and tab.texts(css(".remark")) == ["!"]
}

test "a second press of Block opens the street, and so does riding off" {
  tab = open_game()
  tab.press("b")
  expect tab.attribute("Block", "aria-pressed") == "true"
  tab.press("b")
  expect tab.attribute("Block", "aria-pressed") == "false"
  tab.press("b")
  click_map(tab, 700.0, 200.0)
  expect tab.count(css(".barrier")) == 0
}

test "holding a key down gives its order just once" {
  tab = open_game()
  tab.key_down("b")
  tab.key_repeat("b")
  expect tab.count(css(".barrier")) == 1
}

test "a refused order says why, and leaves the clock stopped" {
  tab = open_game()
  tab.click("Tow")
  wait(2s)
  expect caption(tab) == "There’s no cart within reach that needs a tow." and clock(tab) == "9:00"
  click_map(tab, 610.0, 350.0)
  wait(3s)
  tab.click("Block")
  expect caption(tab) == "A square is too wide to block. Try a street."
}

test "the Market Cross can't be blocked a little way from its middle either" {
  tab = open_game()
  click_map(tab, 592.0, 348.0)
  wait(3s)
  tab.click("Block")
  expect caption(tab) == "A square is too wide to block. Try a street."
  expect tab.count(css(".barrier")) == 0
}

// The squares are read from the page, so that this shares no figure with the rule.
test "Block is refused on just those stones that are drawn inside a square" {
  tab = open_game()
  squares = List.filled_by(tab.count(css(".square")), i => {
    ["cx", "cy", "rx", "ry"].map(name => {
      tab.attribute(css(":nth-child({i + 1} of .square)"), name)?.to_float()
        else panic("a square is an ellipse")
    })
  })

  expect squares.size == 9

  for stone, point in points {
    var morning = Morning([])
    morning.obey(:ride_to(stone))
    while morning.bicycle.is_moving() { morning.advance() }
    if squares.any(it => at((point.x - it[0]) / it[2], (point.y - it[1]) / it[3]).length() <= 1.0) {
      expect morning.obey(:block) fails Refusal.too_wide
    } else {
      expect morning.obey(:block) succeeds
    }
  }
}

test "a click on the Mayor follows him, and then the bell hurries him" {
  tab = open_game()
  click_map(tab, 600.0, 545.0)
  tab.click("Ring")
  expect caption(tab) == "Nobody is near enough to be hurried by the bell."
  wait(5s)
  expect caption(tab) == "You’re following the Mayor."
  tab.press("r")
  expect caption(tab) == "The bell startles the Mayor." and tab.count(css(".hurrying")) == 1
  tab.press("r")
  expect caption(tab) == "The bell is still ringing."
}

test "an arrow key rides while it's held" {
  tab = open_game()
  tab.key_down("down")
  wait(1s)
  tab.key_up("down")
  stopped = where_is(tab, ".rider")
  expect stopped.y > 300.0
  wait(1s)
  expect where_is(tab, ".rider") == stopped
}

test "holding S rides just as far as holding the down arrow" {
  ends = ["s", "down"].map(key => {
    tab = open_game(browser: key)
    tab.key_down(key)
    wait(1s)
    tab.key_up(key)
    where_is(tab, ".rider")
  })

  expect ends[0] == ends[1] and ends[0].y > 300.0
}

test "a key that's pressed with Ctrl or Alt is left to the browser" {
  tab = open_game()
  for key in ["ctrl+r", "alt+b", "ctrl+s"] { tab.press(key) }
  expect stays_paused_at(tab, "9:00") and meddles(tab) == "0 meddles, par 1"
  expect tab.stored(:local, "morning/notes") is none
}

test "Block holds even if the arrow key is let go afterward" {
  tab = open_game()
  tab.key_down("down")
  wait(600ms)
  tab.press("b")
  wait(600ms)
  tab.key_up("down")
  expect tab.count(css(".barrier")) == 1
}

test "a refusal stays long enough to read while an arrow key is held" {
  tab = open_game()
  tab.key_down("down")
  tab.press("t")
  wait(1s)
  expect caption(tab) == "There’s no cart within reach that needs a tow."
}

// She rings at the Market Cross and steers east, where Block, Ring and Tow are all refused.
fn ride_east(browser: Str, pressing: [Str]) -> BrowserTab {
  tab = open_game(browser: browser)
  click_map(tab, 610.0, 350.0)
  wait(3s)
  tab.press("r")
  tab.key_down("right")
  for key in pressing { tab.press(key) }
  wait(1400ms)
  tab.key_up("right")
  tab
}

test "whichever order is refused while she steers, it says why and she rides on the same" {
  set_time_limit(120s)
  undisturbed = where_is(ride_east("undisturbed", []), ".rider")
  expect undisturbed.x > 750.0

  (key, refusal) = each(("b", Refusal.too_wide), ("r", :still_ringing), ("t", :no_cart))
  tab = ride_east("refused", [key])
  expect where_is(tab, ".rider") == undisturbed
  expect caption(tab) == excuse(refusal)
}

// She holds the Cannon back near the mill all morning, so that it's always wanted and within reach.
test "at any hour before noon, the page passes on Ring, Tow and Block, by button and by key" {
  set_time_limit(120s)
  (beat, uses_keys) = (each(100, 700, 1210, 1799), each(false, true))
  var trip = Trip(:first)
  trip.obey(:ride_to(Corner.mill.stone()))
  while trip.now.cart_in_reach() != :cannon { trip.advance() }
  trip.obey(:tow)
  pass(edit trip, beat - trip.now.beat)
  trip.obey(:let_go)

  tab = come_back_to(trip)
  for (label, key, drawn) in [
    ("Ring", "r", ".peal"), ("Tow", "t", ".rope"), ("Block", "b", ".barrier"),
  ] {
    expect tab.count(css(drawn)) == 0
    if uses_keys { tab.press(key) } else { tab.click(label) }
    expect tab.count(css(drawn)) == 1
  }
}

test "each edition opens with no meddles, its par, and the claims that are on course" {
  tab = open_game()
  expect originals.map(edition => {
    turn_to(tab, edition)
    "{meddles(tab)}; {course(tab)}"
  })
    == [
      "0 meddles, par 1; 0 of 1 claim on course",
      "0 meddles, par 1; 1 of 2 claims on course",
      "0 meddles, par 2; 1 of 3 claims on course",
      "0 meddles, par 2; 0 of 4 claims on course",
      "0 meddles, par 3; 1 of 6 claims on course",
    ]
}

test "riding, letting go and refused orders are free, and the count shows at noon too" {
  tab = open_game()
  tab.click("Ring")
  click_map(tab, 385.0, 328.0)
  wait_until(tab, "9:01")
  tab.click("Ring")
  wait_until(tab, "9:02")
  tab.click("Tow")
  expect meddles(tab) == "1 meddle, par 1"
  wait_until(tab, "9:03")
  tab.click("Block")
  expect meddles(tab) == "2 meddles, par 1" and course(tab) == "1 of 1 claim on course"
  wait_until(tab, "9:20")
  tab.click("Block")
  skip_to_noon(tab)
  expect tab.texts(css(".noon .meddles")) == ["2 meddles, par 1"] and tab.count(css(".stamp")) == 1
}

test "rewinding takes back meddles, and coming forward restores them" {
  set_time_limit(120s)
  tab = come_back_to(
    ridden(
      :draft,
      [
        Cue(0, :follow(:bishop)), Cue(90, :ring), Cue(180, :ring), Cue(270, :ring), Cue(360, :ring),
        Cue(450, :ring),
      ],
      until: 500,
    )
  )
  expect clock(tab) == "9:50" and meddles(tab) == "5 meddles, par 1"
  tab.click("Rewind")
  expect clock(tab) == "9:40" and meddles(tab) == "4 meddles, par 1"
  for _ in 0..13 { tab.press(",") }
  expect clock(tab) == "9:27" and meddles(tab) == "2 meddles, par 1"
  tab.reload()
  expect clock(tab) == "9:27" and meddles(tab) == "2 meddles, par 1"
  for _ in 0..23 { tab.press(".") }
  expect clock(tab) == "9:50" and meddles(tab) == "5 meddles, par 1"
  for _ in 0..2 { tab.click("Rewind") }
  skip_to_noon(tab)
  expect meddles(tab) == "3 meddles, par 1"
}

// The Cross, the Hall and the Battery are each where one of the carts is wanted.
test "wherever she tows a cart, the count says to let go unless its forecast comes true anyway" {
  set_time_limit(120s)
  cart = each(Actor.statue, :cake, :cannon)
  tab = open_game()
  for corner in [Corner.cross, :hall, :battery, :pillory] {
    var trip = hauling(Trip(:revised), cart, corner)
    for beats in [0, 400] {
      pass(edit trip, beats)
      reload_at(tab, trip)
      ending = if left_alone(trip.now).record == trip.forecast.outcome.record {
        ""
      } else {
        " if you let go"
      }

      expect course(tab) == "{6 - trip.expected_errata().size} of 6 claims on course{ending}"
    }
  }
}

fn is_faster_yellow(tab: BrowserTab) -> Bool { tab.texts(css(".inviting .label")).has("Faster") }

test "Faster is yellow while the clock runs with every claim on course, and no cart hitched" {
  set_time_limit(120s)
  tab = open_game()
  turn_to(tab, :proofs)
  tab.click("Follow the Mayor")
  for (time, button) in [("9:05", "Ring"), ("9:06", "Follow the Statue"), ("9:11", "Tow")] {
    expect not is_faster_yellow(tab)
    wait_until(tab, time)
    tab.click(button)
  }

  wait_until(tab, "9:15")
  click_map(tab, 610.0, 350.0)
  expect course(tab) == "3 of 3 claims on course"
  wait_until(tab, "9:20")
  expect tab.count(css(".rope")) == 1 and not is_faster_yellow(tab)
  wait_until(tab, "9:30")
  expect tab.count(css(".rope")) == 0 and is_faster_yellow(tab)
  tab.click("Pause")
  expect not is_faster_yellow(tab)
}
