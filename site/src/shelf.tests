import test_tabs { BrowserTab, css, wait }
import ./editions { Edition }
import ./helpers {
  block_the_middle_bridge, click_map, clock, come_back_to, is_in_view, meddles, open_edition,
  open_game, open_reprint, skip_to_noon, ticked, turn_to, wait_until,
}
import ./morning { Order }
import ./story { clock_time }
import ./town { points }
import ./walkthroughs { ridden }

with test_tabs

test "the list has sixty reprints with their pars, and opening it pauses the morning" {
  tab = open_game()
  tab.click("Play")
  tab.click("Reprints")
  expect tab.texts(css(".shelf .title")) == List.filled_by(60, i => "Reprint {i + 1}")
  expect tab.texts(css(".shelf .par")) == [2, 3, 4, 5].flat_map(par => List.filled(15, "par {par}"))
  wait(3s)
  tab.press("escape")
  wait(3s)
  expect clock(tab) == "9:00" and open_edition(tab) == ["Field Notes"]
}

test "the keyboard reaches any reprint, starting from the one that's open" {
  tab = open_game()
  tab.press_in("Reprints", "enter")
  for key in ["up", "left", "down", "down", "right", "tab", "up", "left", "enter"] {
    tab.press(key)
  }

  expect open_reprint(tab) == ["Reprint 7"] and open_edition(tab) == ["Reprints"]
  expect clock(tab) == "9:00" and tab.is_visible("Play")

  tab.press_in("Reprints", "enter")
  expect tab.is_focused(css("#reprint-7"))
  for key in ["end", "down", "right", "space"] { tab.press(key) }
  expect open_reprint(tab) == ["Reprint 60"]
}

test "on a phone, the last reprint can be opened, and no entry is cut short" {
  tab = open_game()
  width = each(320, 390)
  tab.resize(width, 800)
  tab.store(:local, "progress", `{"vindicated":["reprint-60"]}`)
  tab.store(:local, "bests", `{"meddles":{"reprint-60":5}}`)
  tab.click("Reprints")
  expect not tab.overflows_horizontally(css(".shelf, .shelf button"))
  tab.click(css("#reprint-60"))
  expect open_reprint(tab) == ["Reprint 60"]
    and is_in_view(tab, "nav button, .tally > *", width, 800)
}

test "each reprint keeps a morning of its own" {
  set_time_limit(120s)
  tab = open_game()
  turn_to(tab, :reprint(7))
  claims = tab.texts(css(".sentence"))
  block_the_middle_bridge(tab)
  wait_until(tab, "9:21")
  tab.click("Pause")
  for other in [Edition.reprint(8), :revised] {
    turn_to(tab, other)
    expect clock(tab) == "9:00" and tab.texts(css(".sentence")) != claims
  }

  turn_to(tab, :reprint(7))
  tab.reload()
  expect open_reprint(tab) == ["Reprint 7"] and clock(tab) == "9:21"
  expect tab.count(css(".barrier")) == 1 and meddles(tab) == "1 meddle, par 2"
  expect tab.texts(css(".sentence")) == claims
}

test "if the browser won't save a reprint, the page says so, and its morning lasts" {
  tab = open_game()
  turn_to(tab, :reprint(7))
  tab.set_storage_full(true)
  tab.click("Block")
  wait(2500ms)
  expect tab.count(css(".toast")) == 1 and tab.has_text(css(".toast"), "couldn’t be saved")
  turn_to(tab, :reprint(8))
  turn_to(tab, :reprint(7))
  expect clock(tab) == "9:03" and tab.count(css(".barrier")) == 1

  tab.set_storage_full(false)
  tab.click("Play")
  wait(2s)
  turn_to(tab, :reprint(8))
  turn_to(tab, :reprint(7))
  expect clock(tab) == "9:06"
}

test "two tabs can play a reprint each at once" {
  (first, second) = (open_game(), open_game())
  turn_to(first, :reprint(1))
  turn_to(second, :reprint(2))
  first.click("Block")
  wait(2200ms)
  second.click("Play")
  wait(2200ms)
  turn_to(second, :notes)
  turn_to(first, :reprint(2))
  turn_to(second, :reprint(1))
  expect clock(first) == "9:03" and clock(second) == "9:06" and second.count(css(".barrier")) == 1
}

fn give_by_hand(tab: BrowserTab, order: Order) {
  match order {
    :ride_to(stone) => click_map(tab, points[stone].x, points[stone].y)
    :follow(actor) => tab.click("Follow the {actor.title}")
    :block => tab.click("Block")
    :ring => tab.click("Ring")
    :tow => tab.click("Tow")
    :let_go => tab.click(css(".controls [aria-pressed=true]"))
  }
}

// She overshoots each order's minute, and steps back to its start.
test "giving Reprint 16's par orders by hand earns it a tick, a best and a star, and no other" {
  set_time_limit(120s)
  edition = Edition.reprint(16)
  tab = come_back_to(ridden(edition, []))
  tab.click("Read it")
  tab.click("Ride it again")
  for cue in edition.par_morning() {
    if cue.beat > 0 {
      wait_until(tab, clock_time(cue.beat + 10))
      tab.press(",")
    }

    give_by_hand(tab, cue.order)
  }

  skip_to_noon(tab)
  expect tab.count(css(".stamp")) == 1 and tab.texts(css(".noon .meddles")) == ["3 meddles, par 3"]
  tab.reload()
  tab.click("Reprints")
  for honor in [".tick", ".star", ".best"] {
    expect tab.texts(css(".shelf button:has({honor}) .title")) == ["Reprint 16"]
  }

  expect tab.texts(css(".shelf .best")) == ["Best 3"] and ticked(tab) == []
}
