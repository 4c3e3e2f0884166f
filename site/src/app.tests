import test_tabs { css, wait }
import ./helpers {
  are_legible, caption, click_map, clock, come_back_to, counts, is_all_for_play_in_view,
  open_edition, open_game, skip_to_noon, starred, stays_paused_at, tick_every_edition, ticked,
  wait_until, where_is,
}
import ./point { at }
import ./walkthroughs { played }

with test_tabs

// She presses Block as soon as the bicycle stops, or as late as the README allows, or too late.
test "the README's first morning goes just as it says" {
  set_time_limit(120s)
  tab = open_game()
  expect open_edition(tab) == ["Field Notes"] and stays_paused_at(tab, "9:00")
  expect tab.texts(css(".sentence")) == ["The Charter was signed before the Ban was cried."]
  expect tab.texts(css(".timing")) == ["Charter due 9:49", "Ban due 9:31"]
  if each(false, true) {
    click_map(tab, 385.0, 328.0)
    wait_until(tab, "9:25")
    tab.click("Block")
    while clock(tab) != "9:00" { tab.click("Rewind") }
  }

  expect tab.is_visible("Block here!")
  click_map(tab, 385.0, 328.0)
  wait(each(2s, 9800ms))
  expect tab.count(css(".destination")) == 0 and tab.is_visible("Block here!")
  tab.click("Block")
  expect tab.texts(css(".timing")) == ["Charter due 9:49", "Ban due 9:54"]
  expect counts(tab) == ["1 meddle, par 1", "1 of 1 claim on course"]

  skip_to_noon(tab)
  expect tab.texts(css(".slip p")) == ["None. The author regrets nothing.", "As written"]
  expect ticked(tab) == ["Field Notes"] and starred(tab) == ["Field Notes"]
  tab.click("On to the First Draft")
  expect open_edition(tab) == ["First Draft"]
}

test "the map names each square" {
  expect open_game().texts(css(".place-name")) == [
    "West Gate", "Bishop’s Palace", "The Meadow", "St Tardy’s", "Market Cross", "Town Hall",
    "Bakery", "The Battery", "The Goose",
  ]
}

test "the Messenger is drawn from the gate to the Cross, where the Ban's sign then turns dark" {
  set_time_limit(120s)
  tab = open_game()
  expect where_is(tab, ".townsfolk[data-actor=messenger]") == at(55.0, 335.0)
  expect tab.texts(css(".signboard")) == ["Ban", "Charter"]
  tab.click("Play")
  wait_until(tab, "9:30")
  expect tab.count(css(".signboard.happened")) == 0
  wait_until(tab, "9:32")
  expect where_is(tab, ".townsfolk[data-actor=messenger]") == at(610.0, 350.0)
  expect tab.texts(css(".signboard.happened")) == ["Ban"]
}

test "an event gets a fanfare and a caption, for a few minutes" {
  tab = open_game()
  tab.click("Play")
  wait_until(tab, "9:33")
  expect tab.count(css(".fanfare")) == 1
  expect caption(tab) == "9:31. The Messenger cries the Duke’s Ban, all forty clauses of it."
  wait_until(tab, "9:39")
  expect tab.count(css(".fanfare")) == 0 and caption(tab) == "The town goes about its business."
}

// The Bishop's name used to hide the Captain's at 10:20.
test "all nine are named on the map, and no name covers another or a sign" {
  set_time_limit(120s)
  tab = come_back_to(played(:revised, [], until: each(490, 800, 1000, 1280, 1310, 1560, 1710)))
  for (width, height) in [(1280, 720), (800, 600)] {
    tab.resize(width, height)
    expect tab.texts(css(".name"))
      == ["Messenger", "Mayor", "Captain", "Poet", "Bishop", "Bride", "Statue", "Cake", "Cannon"]
    expect are_legible(
      tab,
      ".name",
      ".signboard rect, .place-name, .river-name, .remark path, .medal",
    )
  }
}

test "the page fits a phone, where the map scrolls to keep the bicycle in view" {
  tab = open_game()
  tab.resize(390, 800)
  tab.click("Revised Edition")
  tab.click("Follow the Cake")
  wait(5s)
  rider = tab.bounding_box(css(".rider"))
  expect where_is(tab, ".rider").x > 850.0 and 0.0 < rider.x < 390.0 - rider.width
  expect not tab.overflows_horizontally(css("html"))
}

test "on a phone, Shift and the right arrow bring the Bakery into view, and leave the clock alone" {
  tab = open_game()
  tab.resize(390, 800)
  tab.click("Revised Edition")
  bakery = css(".place-name", text: "Bakery")
  expect tab.bounding_box(bakery).x > 390.0
  for _ in 0..5 { tab.press("shift+right") }
  wait(2s)
  expect clock(tab) == "9:00" and tab.is_visible("Play")
  box = tab.bounding_box(bakery)
  expect 0.0 < box.x < 390.0 - box.width

  tab.click("How to play")
  expect tab.has_text(css(".help"), "Shift with the left or right arrow scrolls it")
}

test "the page says that the map can be swiped, just where it doesn't fit" {
  tab = open_game()
  for width in [320, 390, 635, 636, 800, 1280] {
    tab.resize(width, 800)
    expect tab.overflows_horizontally(css("#window")) == (width < 636)
    expect tab.is_visible("Swipe the map to see the rest") == (width < 636)
  }
}

// The map is 620 pixels wide, and has 8 on each side.
test "wherever the map doesn't fit, a held Shift and arrow reach either edge without riding" {
  set_time_limit(120s)
  tab = open_game()
  tab.resize(each(320, 390, 630), 800)
  (frame, rider) = (tab.bounding_box(css("#window")), where_is(tab, ".rider"))
  tab.key_down("shift")
  for arrow in ["right", "left"] {
    tab.key_down(arrow)
    for _ in 0..6 { tab.key_repeat(arrow) }
    tab.key_up(arrow)
    wait(1s)
    expect clock(tab) == "9:00" and tab.is_visible("Play") and where_is(tab, ".rider") == rider
    map = tab.bounding_box(css("#town"))
    expect map.x == if arrow == "left" { frame.x } else { frame.x + frame.width - map.width }
  }
}

test "an arrow still rides without Shift, and with it where the map fits" {
  tab = open_game()
  (width, key) = each((390, "right"), (636, "shift+right"), (1280, "shift+right"))
  tab.resize(width, 800)
  tab.press(key)
  expect tab.is_visible("Pause")
}

test "the map, the caption, the buttons, the clock and the counts are all in view in a small window" {
  tab = open_game()
  (width, height) = each((1024, 640), (800, 600))
  tab.resize(width, height)
  tab.click("Revised Edition")
  expect tab.count(css(".controls button")) == 6
  expect tab.texts(css(".tally > *")) == ["0 meddles, par 3", "1 of 6 claims on course"]
  expect is_all_for_play_in_view(tab, width, height)
}

// The book opens out at 1070 pixels. Ticks widen the masthead, and noon adds to the caption.
test "all that's needed for play is in view together, in any window of 800 by 600 or more" {
  set_time_limit(120s)
  tab = come_back_to(played(each(:notes, :revised, :reprint(60)), [], until: each(330, 1800)))
  tick_every_edition(tab)
  for width in [800, 900, 1024, 1069, 1070, 1150, 1280, 1600, 1920, 3440] {
    for height in [600, 640, 700, 768, 900, 1440] {
      tab.resize(width, height)
      expect is_all_for_play_in_view(tab, width, height)
      expect not tab.overflows_horizontally(css("#window, html"))
    }
  }
}

test "in any window, each dialog opens with its heading and its main button in view" {
  set_time_limit(120s)
  tab = open_game()
  (width, height) = each((375, 667), (800, 390), (1366, 650))
  tab.resize(width, height)
  tab.click("Revised Edition")
  if each(true, false) { tab.click("How to play") } else { skip_to_noon(tab) }
  wait(1s)
  for part in ["dialog h2", "dialog button.primary"] {
    box = tab.bounding_box(css(part))
    expect 0.0 <= box.y and box.y + box.height <= F64(height)
  }
}

test "clicking and typing at random breaks nothing" {
  set_time_limit(120s)
  open_game().run_random_steps(60)
}
