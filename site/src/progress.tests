import test_tabs { css, wait }
import ./helpers {
  block_the_middle_bridge, clock, open_edition, open_game, skip_to_noon, wait_until,
}

with test_tabs

test "a morning outlasts a reload and a look at another edition, and can still be rewound" {
  set_time_limit(120s)
  tab = open_game()
  block_the_middle_bridge(tab)
  wait_until(tab, "9:21")
  tab.click("Pause")
  tab.reload()
  wait(2s)
  expect clock(tab) == "9:21" and tab.is_visible("Play") and tab.count(css(".barrier")) == 1

  tab.click("Proofs")
  expect clock(tab) == "9:00"
  tab.click("Field Notes")
  expect clock(tab) == "9:21"
  tab.click("Rewind")
  expect clock(tab) == "9:11"
  for _ in 0..10 { tab.press(".") }
  expect clock(tab) == "9:21"

  skip_to_noon(tab)
  expect tab.texts(css(".timing")) == ["Charter at 9:49", "Ban at 9:54"]
  expect tab.count(css(".errata li")) == 0 and tab.count(css(".stamp")) == 1
}

test "a morning that reached noon comes back at noon, until she rides it again" {
  tab = open_game()
  skip_to_noon(tab)
  tab.reload()
  expect clock(tab) == "12:00" and tab.count(css("dialog")) == 0
  tab.click("Read it")
  expect tab.texts(css(".errata li"))
    == ["Page 3, line 1. For “signed before” read “signed after”."]

  tab.click("Ride it again")
  tab.reload()
  expect clock(tab) == "9:00" and open_edition(tab) == ["Field Notes"]
}
