// When a morning is saved, and when it isn't.
import json
import test_tabs { BrowserTab, css, wait }
import ./editions { Edition }
import ./helpers {
  all_that_is_kept, clock, clocks, come_back_to, meddles, open_game, reload_at, turn_to, wait_until,
}
import ./morning { Cue }
import ./walkthroughs { ridden }

with test_tabs

test "a reload while the clock runs loses less than a minute, and no order" {
  tab = open_game()
  tab.click("Play")
  wait(each(1s, 1200ms, 1400ms))
  tab.press("b")
  wait(each(0s, 200ms, 3s))
  left_at = clock(tab)
  tab.reload()
  expect clock(tab) == left_at and tab.count(css(".barrier")) == 1
}

test "two tabs can play at once, and one that's idle doesn't undo another's morning" {
  (first, second, idle) = (open_game(), open_game(), open_game())
  turn_to(second, :proofs)
  first.click("Play")
  second.click("Block")
  wait(4400ms)
  first.click("Pause")
  second.click("Pause")
  idle.click("How to play")
  idle.click("Close")
  turn_to(idle, :draft)
  expect clocks(idle) == ["9:06", "9:00", "9:06", "9:00", "9:00"]
}

test "an old tab's rewind or period replaces a newer morning only if it moves the clock" {
  set_time_limit(120s)
  (left_at, key, kept) =
    each((50, ".", "10:30, 1 meddle"), (0, "z", "10:30, 1 meddle"), (50, ",", "9:04, 0 meddles"))
  first = come_back_to(ridden(:proofs, [], until: left_at))
  second = open_game()
  second.click("Ring")
  wait_until(second, "10:30")
  second.click("Pause")
  first.press(key)
  second.reload()
  expect "{clock(second)}, {meddles(second)}" == "{kept}, par 2"
}

// The red line shows the very beat, where the clock shows only the minute.
fn moment(tab: BrowserTab) -> (Text?, Text) {
  (tab.attribute(css("#lanes .now"), "x"), meddles(tab))
}

// The tab hasn't even heard of the newer morning, as a frozen one wouldn't have.
test "whatever she presses, her morning replaces the kept one just if the presses changed it" {
  set_time_limit(120s)
  edition = each(Edition.proofs, Edition.reprint(7))
  (rings_at, until, rewound_to) = each<(Int?, Int, Int?)>(
    (none, 0, none),
    (0, 0, none),
    (20, 53, none),
    (20, 53, 0),
    (50, 50, 5),
    (20, 1800, none),
  )
  var hers =
    ridden(edition, if rings_at is some(beat) { [Cue(beat, :ring)] } else { [] }, until: until)
  if rewound_to is some(minute) { hers.travel_to(minute) }
  (key, newer) = ("morning/{edition.name()}", json.encode(ridden(edition, [], until: 900).diary))

  tab = open_game()
  for presses in ["z", ",", ".", "r", "t", "p p", "f p", "p .", "p z", "help", "away"] {
    reload_at(tab, hers)
    tab.store(:local, key, newer, is_heard: false)
    tab.store(:local, "edition", `"draft"`)
    (left_at, kept) = (moment(tab), all_that_is_kept(tab))
    for press in presses.words() {
      match press {
        "help" => {
          tab.press_in("How to play", "enter")
          tab.press("escape")
        }
        "away" => {
          turn_to(tab, :draft)
          turn_to(tab, edition)
        }
        else => tab.press(press)
      }
    }

    if presses == "away" {
      expect tab.stored(:local, key) == newer
    } else if moment(tab) == left_at {
      expect all_that_is_kept(tab) == kept
    } else {
      moved_to = moment(tab)
      tab.reload()
      expect moment(tab) == moved_to
    }
  }
}
