import test_tabs { css, wait }
import ./editions { Edition }
import ./helpers {
  all_that_is_kept, caption, click_map, clock, course, finish, meddles, open_edition, open_game,
  skip_to_noon, starred, ticked, turn_to, wait_until, watching,
}
import ./morning { Cue }

with test_tabs

const her_erratum = "Page 3, line 1. For “signed before” read “signed after”."

test "a demonstration takes no orders, wins in par, earns nothing and leads back to her noon" {
  set_time_limit(120s)
  tab = open_game()
  skip_to_noon(tab)
  before = all_that_is_kept(tab)
  tab.click("Show me")
  expect clock(tab) == "9:00" and tab.is_visible("Demonstration") and tab.is_visible("Pause")
  expect tab.is_disabled("Follow the Mayor") and not tab.is_visible("Block here!")
  for time in ["9:01", "9:05", "9:15"] {
    wait_until(tab, time)
    click_map(tab, 700.0, 200.0)
    for key in ["left", "up", "right", "down", "b", "r", "t"] { tab.press(key) }
  }

  expect meddles(tab) == "1 meddle, par 1" and tab.count(css(".barrier")) == 1
  skip_to_noon(tab)
  expect tab.texts(css(".timing")) == ["Charter at 9:49", "Ban at 9:54"]
  expect tab.texts(css(".score > *")) == ["Demonstration", "Field Notes", "1 meddle, par 1"]
  expect tab.texts(css(".noon footer button")) == ["Back to the map", "Back to my morning"]
  expect ticked(tab) == [] and all_that_is_kept(tab) == before

  tab.click(css(".noon button", text: "Back to my morning"))
  expect clock(tab) == "12:00" and not tab.is_visible("Demonstration")
  expect tab.is_focused(css(".noon h2"))
  expect tab.texts(css(".score > *")) == ["Field Notes", "0 meddles, par 1"]
  expect tab.texts(css(".errata li")) == [her_erratum] and all_that_is_kept(tab) == before
}

test "no order starts a paused demonstration, or changes what it shows" {
  tab = watching(:proofs)
  wait_until(tab, "9:10")
  tab.click("Pause")
  before = tab.screen()
  click_map(tab, 700.0, 200.0)
  for key in ["left", "w", "b", "r", "t"] { tab.press(key) }
  wait(1s)
  expect tab.screen() == before
}

test "a demonstration that's rewound, even to the beat of a meddle, makes that meddle just once" {
  set_time_limit(120s)
  tab = watching(:proofs)
  before = all_that_is_kept(tab)
  wait_until(tab, "9:06")
  expect caption(tab) == "9:05. Meddle 1 of 2: she rings at the Mayor."
  wait_until(tab, "9:15")
  expect caption(tab) == "9:11. Meddle 2 of 2: she tows the Statue."
  tab.click("Rewind")
  expect clock(tab) == "9:05" and meddles(tab) == "0 meddles, par 2"
  expect caption(tab) == "She’s following the Mayor."
  for _ in 0..each(0, 3, 11) { tab.press(".") }
  skip_to_noon(tab)
  expect meddles(tab) == "2 meddles, par 2" and tab.count(css(".stamp")) == 1
  expect all_that_is_kept(tab) == before
}

// The par morning holds the Cannon back, as the forecast supposes that she won't.
test "a demonstration's count never asks her to let go" {
  set_time_limit(120s)
  tab = watching(:reprint(16))
  wait_until(tab, "10:00")
  expect tab.count(css(".rope")) == 1 and course(tab) == "3 of 4 claims on course"
}

test "halfway through, the button, a reload and another tab all leave her noon as it was" {
  set_time_limit(120s)
  tab = watching(:notes)
  tab.click("Faster")
  wait(5s)
  match each("button", "reload", "tab") {
    "button" => {
      tab.click("Back to my morning")
      tab.press("escape")
    }
    "reload" => tab.reload()
    else => {
      turn_to(tab, :draft)
      turn_to(tab, :notes)
    }
  }

  expect clock(tab) == "12:00" and meddles(tab) == "0 meddles, par 1" and ticked(tab) == []
  tab.click("Read it")
  expect tab.texts(css(".errata li")) == [her_erratum] and not tab.is_visible("Demonstration")
}

// Any other visit passes over a morning that she has won.
test "a reload of a demonstration returns to a noon that she won, and her best is still her own" {
  set_time_limit(120s)
  tab = open_game()
  finish(tab, :notes, [Cue(0, :ring)] + Edition.notes.par_morning())
  tab.click("Show me")
  skip_to_noon(tab)
  expect open_edition(open_game()) == ["First Draft"]
  tab.reload()
  expect open_edition(tab) == ["Field Notes"] and clock(tab) == "12:00" and starred(tab) == []
  tab.click("Read it")
  expect tab.texts(css(".score > *")) == ["Field Notes", "2 meddles, par 1", "Best 2"]

  tab.click("Show me")
  tab.click("Back to my morning")
  tab.reload()
  expect open_edition(tab) == ["First Draft"]
}
