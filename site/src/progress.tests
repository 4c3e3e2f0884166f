import test_tabs { css, wait }
import ./editions { originals }
import ./helpers {
  block_the_middle_bridge, click_map, clocks, come_back_to, open_edition, open_game, other_than,
  skip_to_noon, ticked, turn_to, wait_until,
}
import ./walkthroughs { played, walkthrough }

with test_tabs

test "an edition with errata isn't ticked" {
  tab = open_game()
  skip_to_noon(tab)
  tab.reload()
  expect ticked(tab) == [] and open_edition(tab) == ["Field Notes"]
}

test "progress that can't be read starts at the beginning" {
  tab = open_game()
  tab.store(:local, "progress", "[not json")
  tab.reload()
  expect open_edition(tab) == ["Field Notes"]
}

test "the First Draft's note is enough to make it true, which ticks it alone" {
  tab = open_game()
  turn_to(tab, :draft)
  tab.click("Follow the Bishop")
  for time in ["9:09", "9:18", "9:27", "9:36", "9:45"] {
    wait_until(tab, time)
    tab.click("Ring")
  }

  skip_to_noon(tab)
  expect tab.count(css(".stamp")) == 1 and tab.count(css(".errata li")) == 0
  tab.press("escape")
  expect ticked(tab) == ["First Draft"]
  tab.reload()
  expect ticked(tab) == ["First Draft"]
}

test "noon ticks the edition that's played if it's won, and changes no other tick" {
  set_time_limit(120s)
  edition = each(originals)
  (is_won, is_another_ticked) = each((true, false), (true, true), (false, true))
  another = other_than(edition)
  tab = come_back_to(played(edition, if is_won { walkthrough(edition) } else { [] }, until: 1799))
  if is_another_ticked {
    tab.store(:local, "progress", `{"vindicated":["` + another.name() + `"]}`)
  }

  tab.click("Play")
  wait(2s)
  tab.click("Back to the map")

  expected = originals
    .filter(it => (is_won and it == edition) or (is_another_ticked and it == another))
    .map(it => it.title())
  expect ticked(tab) == expected
  tab.reload()
  expect clocks(tab).has("12:00") and ticked(tab) == expected
}

test "a morning that's only on course isn't ticked by coming back to it" {
  tab = open_game()
  block_the_middle_bridge(tab)
  tab.reload()
  expect tab.attribute(css(".mark"), "aria-label") == "On course" and ticked(tab) == []
}

test "what was saved before mornings were kept still opens" {
  tab = open_game()
  tab.store(:local, "progress", `{"vindicated":["notes","proofs"]}`)
  tab.reload()
  expect ticked(tab) == ["Field Notes", "Proofs"] and open_edition(tab) == ["First Draft"]
}

test "a first win is kept under these keys, in these very words" {
  tab = open_game()
  click_map(tab, 385.0, 328.0)
  wait_until(tab, "9:03")
  tab.click("Block")
  skip_to_noon(tab)
  expect tab.stored(:local, "progress") == `{"vindicated":["notes"]}`
  expect tab.stored(:local, "bests") == `{"meddles":{"notes":1}}`
  expect tab.stored(:local, "edition") == `"notes"`
}
