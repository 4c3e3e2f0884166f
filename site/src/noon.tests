import test_tabs { css, wait }
import ./controls { Command }
import ./editions { Edition, originals }
import ./helpers {
  block_the_middle_bridge, caption, click_map, clock, come_back_to, finish, open_game, skip_to_noon,
  turn_to,
}
import ./morning { Cue, Happening }
import ./story { noon }
import ./walkthroughs { fork_opened_at, pass, ridden, ride_to }

with test_tabs

test "a morning that's left alone is printed beside the claim, with an erratum" {
  tab = open_game()
  skip_to_noon(tab)
  expect tab.texts(css(".written .wrong")) == ["The Charter was signed before the Ban was cried."]
  expect tab.texts(css(".chronicle time")) == ["9:31", "9:49"]
  expect tab.texts(css(".chronicle .report")) == [
    "The Messenger cries the Duke’s Ban, all forty clauses of it.",
    "The Mayor signs the Charter, and blots it.",
  ]
  expect tab.texts(css(".errata li"))
    == ["Page 3, line 1. For “signed before” read “signed after”."]
  expect tab.count(css(".stamp")) == 0 and not tab.is_visible("On to the First Draft")

  tab.click("Ride it again")
  wait(1s)
  expect clock(tab) == "9:00" and tab.count(css("dialog")) == 0
}

test "a morning that goes as written is stamped, and leads to the next edition" {
  tab = open_game()
  block_the_middle_bridge(tab)
  skip_to_noon(tab)
  expect tab.texts(css(".chronicle time")) == ["9:49", "9:54"] and tab.count(css(".errata li")) == 0
  expect tab.count(css(".stamp")) == 1 and tab.count(css(".written .wrong")) == 0
  tab.click("On to the First Draft")
  expect clock(tab) == "9:00" and tab.count(css(".sentence")) == 2
}

test "keeping the Messenger at the gate until noon doesn't make the claim true" {
  tab = open_game()
  click_map(tab, 170.0, 325.0)
  wait(3600ms)
  tab.click("Block")
  skip_to_noon(tab)
  expect tab.texts(css(".errata li"))
    == ["Page 3, line 1. Delete. The Ban had not been cried by noon."]
  expect tab.texts(css(".unhappened")) == ["By noon there had been no Ban."]
  expect tab.texts(css(".timing")) == ["Charter at 9:49", "Ban not by noon"]
}

// A frame is 200 ms and three beats, so the street closes at beat 48 and opens at 1533.
test "a Ban that's cried on the stroke of noon is printed, and the book is stamped" {
  tab = open_game()
  click_map(tab, 170.0, 325.0)
  wait(3200ms)
  tab.click("Block")
  skip_to_noon(tab)
  tab.click("Back to the map")
  for _ in 0..3 { tab.click("Rewind") }
  tab.click("Play")
  while clock(tab) != "11:33" { wait(200ms) }
  wait(200ms)
  tab.click("Block")
  expect tab.texts(css(".timing")) == ["Charter at 9:49", "Ban due 12:00"]

  skip_to_noon(tab)
  expect tab.texts(css(".chronicle time")) == ["9:49", "12:00"]
  expect tab.count(css(".errata li")) == 0 and tab.count(css(".stamp")) == 1
}

test "a Charter that's signed in the same beat as the Ban is cried is neither before it nor after" {
  (beat, slip) = each<(Int, List<Text>)>(
    (224, ["Page 3, line 1. For “signed before” read “signed after”."]),
    (225, ["Page 3, line 1. For “signed before” read “signed just as”."]),
    (226, []),
  )
  tab = come_back_to(fork_opened_at(:notes, beat))
  expect tab.count(css(".claims .wrong")) == slip.size
  skip_to_noon(tab)
  expect tab.texts(css(".errata li")) == slip and tab.count(css(".stamp")) == 1 - slip.size
}

test "the same dead heat fails the Proofs, which name the Ban first" {
  is_tied = each(true, false)
  tab = come_back_to(fork_opened_at(:proofs, if is_tied { 225 } else { 224 }))
  expect tab.count(css(".claims .wrong")) == if is_tied { 3 } else { 2 }
  skip_to_noon(tab)
  var slip: List<Text> = [
    "Page 38, line 2. For “signed before” read “signed after”.",
    "Page 38, line 3. For “unveiled before” read “unveiled after”.",
  ]
  if is_tied {
    slip.insert(0, "Page 38, line 1. For “cried before” read “cried just as”.")
  }

  expect tab.texts(css(".errata li")) == slip
}

test "a claim's times show their seconds when they share a minute" {
  (beat, ban) = each((224, "9:49:06"), (225, "9:49:12"), (226, "9:49:18"))
  tab = come_back_to(fork_opened_at(:notes, beat))
  expect tab.texts(css(".timing")) == ["Charter due 9:49:12", "Ban due {ban}"]
  skip_to_noon(tab)
  expect tab.texts(css(".timing")) == ["Charter at 9:49:12", "Ban at {ban}"]
  expect tab.texts(css(".chronicle time"))
    == if beat == 224 { [ban, "9:49:12"] } else { ["9:49:12", ban] }
}

test "the Proofs' other times have no seconds, not even the Charter's beside another claim" {
  tab = come_back_to(fork_opened_at(:proofs, 225))
  skip_to_noon(tab)
  expect tab.texts(css(".timing"))[..4]
    == ["Ban at 9:49:12", "Charter at 9:49:12", "Charter at 9:49", "Duel at 9:48"]
  expect tab.texts(css(".chronicle time")) == ["9:48", "9:49:12", "9:49:12", "10:57", "11:07"]
}

fn printed(happening: Happening, with_seconds: Bool) -> Text {
  seconds = 9 * 3600 + happening.beat * 6
  time = "{seconds / 3600}:{(seconds / 60 % 60).zero_pad(2)}"
  if with_seconds { "{time}:{(seconds % 60).zero_pad(2)}" } else { time }
}

// These put the Ban at each end of the Duel's minute and of the Charter's, and just outside them.
test "in any edition, seconds show for just those events that share a minute with their rival" {
  set_time_limit(120s)
  edition = each(originals)
  for beat in [212, 213, 222, 223, 232, 233] {
    var trip = fork_opened_at(edition, beat)
    pass(edit trip, noon)
    var beside = List<Text>(), close = List<Happening>()
    for statement in edition.claims() {
      pair = statement.events().filter_map(event => trip.now.happening(event))
      is_close = pair is [a, b] and printed(a, false) == printed(b, false)
      if is_close { close.extend(pair) }
      beside.append(pair.map(it => "{it.event.title} at {printed(it, is_close)}"))
    }

    tab = come_back_to(trip)
    turn_to(tab, edition)
    expect tab.texts(css(".timing.happened")) == beside
    tab.click("Read it")
    expect tab.texts(css(".chronicle time"))
      == trip.now.record.map(it => printed(it, close.has(it)))
    tab.close()
  }
}

test "the page can be put down and read again, and rewinding takes it back" {
  tab = open_game()
  skip_to_noon(tab)
  tab.press("escape")
  expect tab.count(css("dialog")) == 0 and tab.is_disabled("Block")
  tab.click("Read it")
  tab.click("Back to the map")
  tab.click("Rewind")
  expect clock(tab) == "11:50" and not tab.is_visible("Read it")
  tab.click("Play")
  wait(2s)
  expect tab.count(css(".errata li")) == 1
}

test "a stray Enter and Space at noon leave the slip up" {
  tab = open_game()
  skip_to_noon(tab)
  tab.press("enter")
  tab.press("space")
  expect clock(tab) == "12:00" and tab.count(css(".errata li")) == 1
}

// These have each set of buttons: an erratum, an edition to go on to, and the last reprint won.
test "however the noon page opens, Enter and Space do nothing until she has tabbed to a button" {
  set_time_limit(120s)
  (edition, is_won) = each(
    (Edition.notes, false),
    (Edition.notes, true),
    (Edition.revised, true),
    (Edition.reprint(60), true),
  )
  tab = come_back_to(ridden(edition, if is_won { edition.par_morning() } else { [] }, until: 1799))
  tab.resize(800, 390)
  tab.press_in("Play", "enter")
  for is_read_again in [false, true] {
    if is_read_again { tab.press_in("Read it", "enter") }
    wait(2s)
    before = (tab.screen(), tab.bounding_box(css("dialog h2")))
    for key in ["enter", "space", "shift+enter", "shift+space", "space", "enter"] {
      tab.press(key)
      wait(400ms)
      expect tab.count(css("dialog")) == 1
      expect (tab.screen(), tab.bounding_box(css("dialog h2"))) == before
    }

    if not is_read_again { tab.press("escape") }
  }

  tab.press("tab")
  expect tab.is_focused("Back to the map")
  tab.press("tab")
  tab.press(if is_won { "space" } else { "enter" })
  expect clock(tab) == "9:00" and tab.count(css("dialog")) == 0
}

test "at noon, F doesn't light up the disabled Faster button" {
  tab = open_game()
  skip_to_noon(tab)
  tab.press("escape")
  tab.press("f")
  expect tab.attribute("Faster", "aria-pressed") == "false" and tab.is_visible("Play")
}

test "the key of a disabled button changes none of the buttons" {
  tab = open_game()
  skip_to_noon(tab)
  tab.press("escape")
  for command in Command.all {
    if tab.count(css("button[aria-keyshortcuts='{command.keys}']:disabled")) == 0 { continue }
    before = (tab.texts(css(".controls button")), tab.texts(css(".controls [aria-pressed=true]")))
    tab.press(command.keys)
    expect (tab.texts(css(".controls button")), tab.texts(css(".controls [aria-pressed=true]")))
      == before
  }

  expect tab.count(css(".controls button:disabled")) == 5
  tab.press(",")
  tab.press("z")
  expect clock(tab) == "11:49"
}

// The Statue is there long before the Poet, who leaves the Meadow at 9:52 with 58 stones to go.
test "towing the Statue mends one claim of the Proofs, and the slip lists only the other" {
  tab = open_game()
  tab.click("Proofs")
  tab.click("Follow the Statue")
  wait(4s)
  expect tab.texts(css(".inviting .label")) == ["Tow"]
  tab.click("Tow")
  click_map(tab, 610.0, 350.0)
  wait(1s)
  expect caption(tab) == "You’re towing the Statue, which is wanted for the Unveiling."
  expect tab.count(css(".rope")) == 1
  wait(8s)
  expect tab.count(css(".rope")) == 0 and tab.attribute("Tow", "aria-pressed") == "false"

  skip_to_noon(tab)
  expect tab.texts(css(".chronicle time")) == ["9:31", "9:48", "9:49", "10:31", "10:40"]
  expect tab.texts(css(".chronicle small")) == ["The Poet came last.", "The Poet came last."]
  expect tab.texts(css(".written .wrong")) == ["The Charter was signed before the Duel was fought."]
  expect tab.texts(css(".errata li"))
    == ["Page 38, line 2. For “signed before” read “signed after”."]
}

test "the Revised Edition's slip corrects each kind of claim in its own words" {
  tab = open_game()
  tab.click("Revised Edition")
  skip_to_noon(tab)
  expect tab.texts(css(".errata li")) == [
    "Page 44, line 2. For “signed before” read “signed after”.",
    "Page 44, line 3. For “held before” read “held after”.",
    "Page 44, line 4. For “unveiled before” read “unveiled after”.",
    "Page 44, line 5. For “fired before” read “fired after”.",
    "Page 44, line 6. For “never arrested” read “duly arrested”.",
  ]
}

test "the Revised Edition's page has every claim, beside every event in the order that it happened" {
  tab = open_game()
  tab.click("Revised Edition")
  skip_to_noon(tab)
  expect tab.texts(css(".written li")) == [
    "The Duel was fought before the Charter was signed.",
    "The Charter was signed before the Ban was cried.",
    "The Wedding was held before the Statue was unveiled.",
    "The Statue was unveiled before the Writ was served.",
    "The Salute was fired before the Cake was cut.",
    "The Poet was never arrested.",
  ]
  expect tab.texts(css(".chronicle time"))
    == ["9:31", "9:48", "9:49", "10:40", "11:07", "11:10", "11:35", "11:39", "11:50"]

  reports = tab.texts(css(".chronicle .report"))
  words = ["Ban", "Duel", "Charter", "Writ", "unveils", "marries", "Cake", "arrests", "Salute"]
  expect reports.size == words.size
  for i, word in words { expect reports[i].contains(word) }
}

test "the Revised Edition can be won in par, and leads on to the first reprint" {
  tab = open_game()
  finish(tab, :revised, [
    Cue(0, :follow(:bishop)), Cue(50, :ring), Cue(50, ride_to(445.0, 326.0)), Cue(110, :block),
    Cue(550, ride_to(933.0, 179.0)), Cue(620, :block),
  ])
  for time in ["Wedding at 10:57", "Writ at 11:09", "Feast at 11:52", "Arrest not by noon"] {
    expect tab.texts(css(".timing")).has(time)
  }

  expect tab.texts(css(".noon .meddles")) == ["3 meddles, par 3"]
  expect tab.texts(css(".none")) == ["None. The author regrets nothing."]
  tab.click("On to Reprint 1")
  expect clock(tab) == "9:00"
    and tab.texts(css(".tally > *"))[..2] == ["Reprint 1", "0 meddles, par 2"]
}

test "a reprint's slip cites it by its number" {
  tab = open_game()
  finish(tab, :reprint(16), [])
  expect tab.texts(css(".chronicle time"))
    == ["9:31", "9:48", "9:49", "10:40", "11:07", "11:10", "11:35", "11:39", "11:50"]
  expect tab.texts(css(".errata li")) == [
    "Reprint 16, line 1. For “served before” read “served after”.",
    "Reprint 16, line 4. For “never fired” read “duly fired”.",
  ]
}

test "a reprint that's won leads on to the next, unless it's the last" {
  (number, ways_on) = each<(Int, List<Text>)>((59, ["On to Reprint 60"]), (60, []))
  tab = open_game()
  finish(tab, :reprint(number), Edition.reprint(number).par_morning())
  expect tab.count(css(".stamp")) == 1 and tab.texts(css(".noon .primary")) == ways_on
  expect tab.has_text(css(".slip"), "History is now correct") == (number == 60)
}
