import json
import test_tabs
import ./editions { Edition, editions, originals }
import ./helpers {
  block_the_middle_bridge, clock, finish, open_edition, open_game, open_reprint, skip_to_noon,
  ticked, turn_to,
}

with test_tabs

test "a visit opens at the edition last open, even if she only looked at it" {
  tab = open_game()
  edition = each(originals)
  turn_to(tab, :proofs)
  turn_to(tab, edition)
  tab.reload()
  expect open_edition(tab) == [edition.title()]
}

test "a won morning is passed over by a visit, unless she has gone back into it, and stays ticked" {
  set_time_limit(120s)
  tab = open_game()
  block_the_middle_bridge(tab)
  skip_to_noon(tab)
  tab.reload()
  expect open_edition(tab) == ["First Draft"]
  turn_to(tab, :notes)
  tab.click("Rewind")
  tab.reload()
  expect open_edition(tab) == ["Field Notes"] and clock(tab) == "11:50"

  for _ in 0..10 { tab.press(".") }
  tab.click("Read it")
  tab.click("Ride it again")
  tab.reload()
  expect open_edition(tab) == ["Field Notes"] and ticked(tab) == ["Field Notes"]
}

test "an edition that's made true is ticked, and the next visit opens at the one after" {
  tab = open_game()
  block_the_middle_bridge(tab)
  skip_to_noon(tab)
  tab.reload()
  expect ticked(tab) == ["Field Notes"] and open_edition(tab) == ["First Draft"]
}

test "after a win, a visit opens at the first reprint that isn't ticked, or at the last" {
  (unticked, opened) =
    each<(List<Int>, Text)>(([1, 9], "Reprint 1"), ([9, 30], "Reprint 9"), ([], "Reprint 60"))
  tab = open_game()
  won = editions.filter(it => it is not :reprint(number) or not unticked.has(number))
  tab.store(:local, "progress", `{"vindicated":` + json.encode(won.map(it => it.name())) + "}")
  finish(tab, :reprint(7), Edition.reprint(7).par_morning())
  tab.reload()
  expect open_reprint(tab) == [opened]
}
