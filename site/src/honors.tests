import test_tabs { BrowserTab, css, wait }
import ./editions { Edition }
import ./helpers {
  clock, come_back_to, finish, meddles, open_edition, open_game, reload_at, skip_to_noon, starred,
  ticked, turn_to,
}
import ./morning { Cue }
import ./walkthroughs { ridden, ride_to }

with test_tabs

fn one_block() -> List<Cue> { [Cue(0, ride_to(385.0, 328.0)), Cue(30, :block)] }

// The second ring and the tow are refused.
fn two_meddles() -> List<Cue> {
  [Cue(0, :ring), Cue(0, ride_to(385.0, 328.0)), Cue(10, :ring), Cue(20, :tow), Cue(30, :block)]
}

fn verdict(tab: BrowserTab) -> List<Text> { tab.texts(css(".noon .meddles, .noon .best")) }

test "a best is the fewest meddles that she has won with, and earns a star at par" {
  set_time_limit(120s)
  tab = open_game()
  finish(tab, :notes, two_meddles())
  expect verdict(tab) == ["2 meddles, par 1", "Best 2"] and tab.count(css(".errata li")) == 0
  expect ticked(tab) == ["Field Notes"] and tab.count(css(".star")) == 0

  finish(tab, :notes, one_block())
  expect verdict(tab) == ["1 meddle, par 1", "Best 1"] and starred(tab) == ["Field Notes"]
  finish(tab, :notes, two_meddles())
  expect verdict(tab) == ["2 meddles, par 1", "Best 1"]
  finish(tab, :notes, [])
  expect verdict(tab) == ["0 meddles, par 1", "Best 1"]
  tab.reload()
  tab.click("Read it")
  expect verdict(tab) == ["0 meddles, par 1", "Best 1"] and starred(tab) == ["Field Notes"]
}

test "a morning with errata earns no best, however few its meddles" {
  tab = open_game()
  finish(tab, :notes, [])
  expect verdict(tab) == ["0 meddles, par 1"] and starred(tab) == []
}

test "a best under par earns a star too" {
  tab = open_game()
  tab.store(:local, "progress", `{"vindicated":["proofs","first","revised"]}`)
  tab.store(:local, "bests", `{"meddles":{"proofs":3,"first":2,"revised":2}}`)
  expect starred(tab) == ["First Edition", "Revised Edition"]
}

test "the First Draft, the Proofs and the First Edition can each be won in par, for its own star" {
  set_time_limit(120s)
  (edition, orders, times) = each<(Edition, List<Cue>, List<Text>)>(
    (
      :draft,
      [Cue(0, ride_to(305.0, 330.0)), Cue(40, :block)],
      ["Ban at 9:47", "Duel at 9:48", "Wedding at 11:10", "Writ at 11:13"],
    ),
    (
      :proofs,
      [
        Cue(0, :follow(:mayor)), Cue(50, :ring), Cue(50, :follow(:statue)), Cue(100, :tow),
        Cue(100, ride_to(610.0, 350.0)),
      ],
      ["Charter at 9:41", "Unveiling at 10:31"],
    ),
    (
      :first,
      [
        Cue(0, ride_to(405.0, 327.0)), Cue(30, :block), Cue(300, ride_to(481.0, 501.0)),
        Cue(340, :block),
      ],
      ["Writ at 11:12", "Unveiling at 11:37", "Feast at 11:58"],
    ),
  )
  tab = open_game()
  finish(tab, edition, orders)
  expect times.all(time => tab.texts(css(".timing")).has(time))
  expect tab.count(css(".errata li")) == 0 and verdict(tab)[1] == "Best {edition.par()}"
  expect ticked(tab) == [edition.title()] and starred(tab) == [edition.title()]
}

// These are the very texts that the game saved before it had pars.
test "an old morning comes back with its count, and an old tick has no best" {
  tab = open_game()
  tab.store(:local, "progress", `{"vindicated":["notes"]}`)
  tab.store(
    :local,
    "morning/proofs",
    `{"orders":[{"tick":0,"order":{"ride_to":50}},{"tick":30,"order":"block"}],"until":210,"rewound_to":null}`,
  )
  tab.store(:local, "edition", `"proofs"`)
  tab.reload()
  expect open_edition(tab) == ["Proofs"]
    and clock(tab) == "9:21"
    and meddles(tab) == "1 meddle, par 2"
  expect ticked(tab) == ["Field Notes"] and starred(tab) == []
  turn_to(tab, :notes)
  skip_to_noon(tab)
  expect verdict(tab) == ["0 meddles, par 1"]
}

test "an old win has no best for being looked at, and gets one when she rides to noon again" {
  tab = open_game()
  tab.store(:local, "progress", `{"vindicated":["notes"]}`)
  reload_at(tab, ridden(:notes, one_block()))
  turn_to(tab, :notes)
  tab.click("Read it")
  expect verdict(tab) == ["1 meddle, par 1"] and starred(tab) == []
  tab.click("Back to the map")
  tab.click("Rewind")
  skip_to_noon(tab)
  expect verdict(tab) == ["1 meddle, par 1", "Best 1"] and starred(tab) == ["Field Notes"]
}

test "of two tabs that win together, the fewer meddles are the best, whichever ends last" {
  set_time_limit(120s)
  (thrifty_start, lavish_start) = each((1790, 1799), (1799, 1790))
  thrifty = come_back_to(ridden(:notes, one_block(), until: thrifty_start))
  lavish = come_back_to(ridden(:notes, two_meddles(), until: lavish_start))
  thrifty.press("p")
  lavish.press("p")
  wait(2s)
  expect verdict(thrifty) == ["1 meddle, par 1", "Best 1"]
  expect verdict(lavish) == ["2 meddles, par 1", "Best 1"]
}
