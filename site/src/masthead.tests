import test_tabs { css, role, wait }
import ./helpers { clock, is_in_view, open_game, tick_every_edition }

with test_tabs

test "another edition has a morning of its own, and a click on the open one does nothing" {
  tab = open_game()
  tab.click("Play")
  wait(2500ms)
  tab.click("Field Notes")
  expect clock(tab) == "9:03"
  tab.click("Revised Edition")
  wait(1s)
  expect clock(tab) == "9:00" and tab.count(css(".townsfolk")) == 9
}

test "the instructions stop the clock, and keys don't reach the game through them" {
  tab = open_game()
  tab.click("Play")
  tab.click("How to play")
  tab.press("b")
  wait(3s)
  tab.click("Close")
  expect clock(tab) == "9:00" and tab.count(css(".barrier")) == 0
}

test "the instructions tell of par, Show me, Take over and the reprints" {
  tab = open_game()
  tab.click("How to play")
  expect tab.texts(css(".help li b"))
    == ["Ride", "Block", "Ring", "Tow", "Par", "Show me", "Take over", "Reprints"]
}

test "on a small phone, the instructions open at their beginning" {
  tab = open_game()
  tab.resize(375, 667)
  tab.click("How to play")
  wait(1s)
  expect tab.bounding_box(css(".help h2")).y >= 0.0
}

test "all six tabs are in view on a phone" {
  tab = open_game()
  tab.resize(390, 800)
  expect tab.count(css("nav button")) == 6 and is_in_view(tab, "nav button", 390, 800)
}

test "at any width, ticked or not, all of the masthead is in view and no tab is cut short" {
  set_time_limit(120s)
  tab = open_game()
  if each(true, false) { tick_every_edition(tab) }
  for width in [320, 360, 390, 430, 480, 540, 600, 601, 700, 800, 1069, 1070, 1199, 1200, 1280] {
    tab.resize(width, 800)
    expect is_in_view(tab, "header h1, header button", width, 800)
    expect not tab.overflows_horizontally(css("html, header, nav, nav button"))
  }
}

test "each icon button shows its name when she tabs to it, and under the mouse" {
  tab = open_game()
  uses_keys = each(true, false)
  tab.focus("Reprints")
  for name in ["Sound", "How to play"] {
    if uses_keys { tab.press("tab") } else { tab.hover(css("[aria-label='{name}']")) }
    wait(1s)
    expect tab.texts(role(:tooltip)) == [name]
  }
}
