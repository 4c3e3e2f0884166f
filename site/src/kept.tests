import random
import test_tabs { BrowserTab, css, wait }
import ./controls { Command }
import ./editions { Edition, originals }
import ./helpers {
  block_the_middle_bridge, clock, clocks, come_back_to, counts, open_edition, open_game,
  open_reprint, other_than, skip_to_noon, stays_paused_at, ticked, turn_to, wait_until, where_is,
}
import ./morning { Morning }
import ./town { Corner, points }
import ./trip { Trip }
import ./walkthroughs { ridden }

with test_tabs

test "a morning outlasts a reload and a look at another edition, and can still be rewound" {
  set_time_limit(120s)
  tab = open_game()
  block_the_middle_bridge(tab)
  wait_until(tab, "9:21")
  tab.click("Pause")
  tab.reload()
  wait(2s)
  expect clock(tab) == "9:21" and tab.is_visible("Play") and tab.count(css(".barrier")) == 1

  turn_to(tab, :proofs)
  expect clock(tab) == "9:00"
  turn_to(tab, :notes)
  expect clock(tab) == "9:21"
  tab.click("Rewind")
  expect clock(tab) == "9:11"
  for _ in 0..10 { tab.press(".") }
  expect clock(tab) == "9:21"

  skip_to_noon(tab)
  expect tab.texts(css(".timing")) == ["Charter at 9:49", "Ban at 9:54"]
  expect tab.count(css(".errata li")) == 0 and tab.count(css(".stamp")) == 1
}

test "a morning that reached noon comes back at noon, until she rides it again" {
  tab = open_game()
  skip_to_noon(tab)
  tab.reload()
  expect clock(tab) == "12:00" and tab.count(css("dialog")) == 0
  tab.click("Read it")
  expect tab.texts(css(".errata li"))
    == ["Page 3, line 1. For “signed before” read “signed after”."]

  tab.click("Ride it again")
  tab.reload()
  expect clock(tab) == "9:00" and open_edition(tab) == ["Field Notes"]
}

type Absence = reload | other_edition | other_edition_and_reload
type Step = press(Command) | follow(Int) | steer(is_east: Bool) | pass(frames: Int) | leave(Absence)

fn go_away(tab: BrowserTab, edition: Edition, absence: Absence) {
  // Only a reload while the clock runs may lose anything.
  if absence == :reload {
    if tab.count(css("[aria-label=Pause]")) == 1 { tab.press("p") }
    has_won = clock(tab) == "12:00" and tab.count(css(".claims .wrong")) == 0
    tab.reload()
    if has_won { turn_to(tab, edition) }
    return
  }

  turn_to(tab, other_than(edition))
  tab.press("b")
  if absence == :other_edition_and_reload { tab.reload() }
  turn_to(tab, edition)
}

fn game_as_shown(tab: BrowserTab) -> List<Text> {
  tab.texts(css("nav [aria-current=page], .clock, .caption, .timing, .remark, .errata li, .stamp"))
    + [".barrier", ".rope", ".way", "[aria-label=Play]"].map(part => "{tab.count(css(part))}")
}

// What shows after each step, and at noon. Someone who stays just stops the clock instead.
fn seen(edition: Edition, steps: [Step], stays: Bool) -> List<List<Text>> {
  tab = open_game(browser: if stays { "stays" } else { "leaves" })
  turn_to(tab, edition)
  cast = Morning(edition.events()).walkers
  var shown = List<List<Text>>()
  for step in steps {
    match step {
      :press(command) => tab.press(command.keys)
      :follow(who) => if clock(tab) != "12:00" {
        tab.click("Follow the {cast[who % cast.size].actor.title}")
        wait(3s)
      }
      :steer(is_east) => {
        tab.key_down(if is_east { "d" } else { "a" })
        wait(600ms)
        tab.key_up(if is_east { "d" } else { "a" })
      }
      :pass(frames) => wait(200ms * frames)
      :leave(absence) => if stays {
        tab.press_in("How to play", "enter")
        tab.press("escape")
      } else {
        go_away(tab, edition, absence)
      }
    }

    if tab.count(css("dialog")) == 1 { tab.press("escape") }
    shown.push(game_as_shown(tab))
  }

  if clock(tab) != "12:00" {
    if tab.attribute("Faster", "aria-pressed") == "true" { tab.press("f") }
    skip_to_noon(tab)
  }

  shown.push(game_as_shown(tab))
  tab.close()
  shown
}

// A game takes seconds to play, so these are a few long ones. trip.tests draws many more.
test "whenever and however she leaves, the game goes on as if she had never gone" {
  set_time_limit(120s)
  edition = each(originals + [Edition.reprint(7)])
  var dice = random.new(u64(originals.find(edition) else 5)), steps = List<Step>()
  for _ in 0..30 {
    steps.push(match dice.below(6) {
      0 | 1 => :press(Command.all[dice.below(Command.all.size)])
      2 => :follow(dice.below(9))
      3 => :steer(dice.below(2) == 0)
      4 => :pass(dice.below(32))
      else => :leave(Absence.all[dice.below(Absence.all.size)])
    })
  }

  expect seen(edition, steps, false) == seen(edition, steps, true)
}

// Leaves the editions at 9:03, 9:06, 9:09, 9:12 and 9:15, with the last one open.
fn play_a_little_of_each(tab: BrowserTab) {
  for i, edition in originals {
    turn_to(tab, edition)
    tab.click("Play")
    wait(2s * (i + 1) + 400ms)
  }

  tab.click("Pause")
}

// A held key gives an order in every beat. She hauls the Cannon to and fro, far from its errand.
fn busiest_morning(edition: Edition) -> Trip {
  var trip = Trip(edition)
  while trip.now.beat < 1795 {
    corner = if trip.now.beat / 100 % 2 == 0 { Corner.mill } else { Corner.gate }
    trip.obey(:ride_to(corner.stone())) catch _ { panic("she wouldn't ride") }
    if trip.now.bicycle.cart() is none and trip.now.cart_in_reach() == :cannon {
      trip.obey(:tow) catch _ { panic("she wouldn't tow") }
    }

    trip.advance()
  }

  trip
}

test "a morning with an order in every beat comes back, with its cart hitched" {
  set_time_limit(120s)
  trip = busiest_morning(each(Edition.revised, Edition.reprint(60)))
  tab = come_back_to(trip)
  expect clock(tab) == "11:59" and tab.count(css(".rope")) == 1
  expect where_is(tab, ".rider").distance(points[trip.now.bicycle.stone]) < 0.1
}

test "riding it again discards that edition's morning, and no other" {
  set_time_limit(120s)
  tab = open_game()
  play_a_little_of_each(tab)
  turn_to(tab, :proofs)
  skip_to_noon(tab)
  tab.click("Ride it again")
  tab.reload()
  expect open_edition(tab) == ["Proofs"]
  expect clocks(tab) == ["9:03", "9:06", "9:00", "9:12", "9:15"]
}

test "going on to the next edition discards neither its morning nor the one that she won" {
  set_time_limit(120s)
  tab = open_game()
  turn_to(tab, :draft)
  tab.click("Play")
  wait_until(tab, "9:03")
  turn_to(tab, :notes)
  block_the_middle_bridge(tab)
  skip_to_noon(tab)
  tab.click("On to the First Draft")
  expect clock(tab) == "9:03"
  turn_to(tab, :notes)
  tab.click("Read it")
  expect tab.count(css(".stamp")) == 1
}

test "a kept morning that can't be read starts at nine, and costs nothing else" {
  set_time_limit(120s)
  tab = open_game()
  tab.store(:local, "progress", `{"vindicated":["draft"]}`)
  play_a_little_of_each(tab)
  for damaged in [
    "[not json",
    `{"until":50}`,
    `{"orders":[],"until":1801}`,
    `{"orders":[],"until":50,"rewound_to":6}`,
    `{"orders":[{"tick":60,"order":"block"}],"until":50}`,
    `{"orders":[{"tick":9,"order":"block"},{"tick":8,"order":"ring"}],"until":50}`,
    `{"orders":[{"tick":9,"order":"ring"},{"tick":9,"order":"ring"}],"until":50}`,
    `{"orders":[{"tick":9,"order":{"ride_to":9999}}],"until":50}`,
    `{"orders":[{"tick":9,"order":{"follow":"duke"}}],"until":50}`,
  ] {
    tab.store(:local, "morning/revised", damaged)
    tab.reload()
    expect open_edition(tab) == ["Revised Edition"] and clock(tab) == "9:00"
  }

  expect clocks(tab) == ["9:03", "9:06", "9:09", "9:12", "9:00"] and ticked(tab) == ["First Draft"]

  // This one can be read, which shows that those are refused for their damage and not their form.
  tab.store(
    :local,
    "morning/revised",
    `{"orders":[{"tick":9,"order":{"ride_to":99}},{"tick":9,"order":{"follow":"poet"}},{"tick":9,"order":"ring"}],"until":50,"rewound_to":4}`,
  )
  tab.reload()
  expect clock(tab) == "9:04"
}

test "if the browser won't save, the page says so, and each edition still has its own morning" {
  set_time_limit(120s)
  tab = open_game()
  tab.set_storage_full(true)
  play_a_little_of_each(tab)
  expect tab.has_text(css("body"), "couldn't be saved")
  expect clocks(tab) == ["9:03", "9:06", "9:09", "9:12", "9:15"]
}

test "a reprint's morning that can't be read starts at nine" {
  tab = come_back_to(ridden(:reprint(7), [], until: 210))
  expect open_reprint(tab) == ["Reprint 7"] and clock(tab) == "9:21"
  tab.store(
    :local,
    "morning/reprint-7",
    each("[not json", `{"orders":[],"until":50,"rewound_to":6}`),
  )
  tab.reload()
  expect open_reprint(tab) == ["Reprint 7"] and clock(tab) == "9:00"
}

test "a morning is kept under its edition's key, in these very words" {
  (edition, key) = each((Edition.reprint(7), "morning/reprint-7"), (:proofs, "morning/proofs"))
  tab = open_game()
  turn_to(tab, edition)
  tab.click("Ring")
  tab.click("Pause")
  expect tab.stored(:local, key) == `{"orders":[{"tick":0,"order":"ring"}],"until":0}`
}

test "a morning that was taken over and rewound comes back from these very words" {
  tab = open_game()
  for key in ["morning/notes", "morning/reprint-7"] {
    tab.store(
      :local,
      key,
      `{"orders":[{"tick":0,"order":{"ride_to":50},"is_cue":true},{"tick":30,"order":"block"}],"until":210,"rewound_to":10}`,
    )
  }

  tab.reload()
  expect stays_paused_at(tab, "9:10") and tab.count(css(".barrier")) == 1
  expect counts(tab) == ["1 meddle, par 1", "earns nothing", "1 of 1 claim on course"]
  for _ in 0..15 { tab.press(".") }
  expect clock(tab) == "9:21"

  turn_to(tab, :reprint(7))
  expect stays_paused_at(tab, "9:10") and tab.count(css(".barrier")) == 1
  expect counts(tab) == ["1 meddle, par 2", "earns nothing", "2 of 4 claims on course"]
}

test "an original and a reprint each have their own words for a morning that can't be saved" {
  tab = open_game()
  is_reprint = each(false, true)
  turn_to(tab, if is_reprint { :reprint(7) } else { :proofs })
  tab.set_storage_full(true)
  tab.click("Ring")
  wait(1s)
  expect tab.has_text(css("body"), "Your changes couldn't be saved on this device.")
    == not is_reprint
  expect tab.has_text(css("body"), "This morning couldn’t be saved on this device.") == is_reprint
}
