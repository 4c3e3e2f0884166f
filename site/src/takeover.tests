// Taking over from a demonstration, as the page does it.
import random
import test_tabs { BrowserTab, css, role, wait }
import ./editions { Edition, editions }
import ./helpers {
  ask_to_be_shown, block_the_middle_bridge, caption, clock, come_back_to, counts, course, finish,
  is_all_for_play_in_view, is_in_view, meddles, open_edition, open_game, skip_to_noon, starred,
  stays_paused_at, tick_every_edition, ticked, turn_to, wait_until, watching, where_is,
}
import ./morning { Cue }
import ./point { at }
import ./prose { sentence }
import ./trip { Trip }
import ./walkthroughs { hauling, ridden, watched }

with test_tabs

fn go_back_to(tab: BrowserTab, time: Str) {
  for _ in 0..30 {
    tab.press(",")
    if clock(tab) == time { return }
  }

  panic("the clock never went back to {time}")
}

// She watches a little beyond the time, and rewinds to the start of that minute.
fn take_over_at(tab: BrowserTab, time: Str) {
  wait_until(tab, time)
  wait(2s)
  go_back_to(tab, time)
  tab.click("Take over")
}

fn has_times(tab: BrowserTab, times: [Str]) -> Bool {
  times.all(time => tab.texts(css(".timing")).has(time))
}

fn citations(tab: BrowserTab) -> List<Text> { tab.texts(css(".errata i")) }

test "taken over at 9:01, the bicycle finishes its ride to the bridge, and no barrier goes up" {
  set_time_limit(120s)
  tab = watching(:notes)
  expect tab.is_visible("Demonstration") and tab.count(role(:button, "Block")) == 0
  take_over_at(tab, "9:01")
  expect stays_paused_at(tab, "9:01") and meddles(tab) == "0 meddles, par 1"
  expect tab.count(css(".demonstration")) == 0 and not tab.is_visible("Demonstration")
  expect tab.texts(css(".controls .label"))[..3] == ["Block", "Ring", "Tow"]
  expect not tab.is_visible("Take over") and not tab.is_visible("Back to my morning")
  expect where_is(tab, ".rider").distance(at(385.0, 328.0)) > 50.0

  skip_to_noon(tab)
  expect where_is(tab, ".rider").distance(at(385.0, 328.0)) < 5.0
  expect tab.count(css(".barrier")) == 0 and meddles(tab) == "0 meddles, par 1"
  expect has_times(tab, ["Ban at 9:31", "Charter at 9:49"]) and citations(tab).size == 1
  expect tab.texts(css(".noon footer button")) == ["Back to the map", "Ride it again", "Show me"]
}

test "taken over at 9:04, the barrier is hers to open, and Show me then starts from nine" {
  set_time_limit(120s)
  tab = watching(:notes)
  take_over_at(tab, "9:04")
  expect tab.count(css(".barrier")) == 1 and meddles(tab) == "1 meddle, par 1"
  tab.press("b")
  expect tab.count(css(".barrier")) == 0 and tab.is_visible("Pause")
  skip_to_noon(tab)
  expect has_times(tab, ["Ban at 9:31", "Charter at 9:49"]) and citations(tab).size == 1
  expect tab.texts(css(".score > *")) == ["Field Notes", "1 meddle, par 1"]

  tab.click("Show me")
  expect clock(tab) == "9:00" and meddles(tab) == "0 meddles, par 1"
  skip_to_noon(tab)
  expect has_times(tab, ["Charter at 9:49", "Ban at 9:54"]) and tab.count(css(".stamp")) == 1
  tab.click(css(".noon button", text: "Back to my morning"))
  expect meddles(tab) == "1 meddle, par 1" and citations(tab).size == 1
}

test "what she had watched and rewound is gone, and the bell is still ringing" {
  set_time_limit(120s)
  tab = watching(:proofs)
  wait_until(tab, "9:15")
  expect meddles(tab) == "2 meddles, par 2"
  go_back_to(tab, "9:06")
  tab.click("Take over")
  expect meddles(tab) == "1 meddle, par 2" and tab.count(css(".peal")) == 1
  if each(false, true) { tab.reload() }
  tab.press(".")
  expect clock(tab) == "9:06"
  tab.click("Ring")
  expect caption(tab) == "The bell is still ringing." and meddles(tab) == "1 meddle, par 2"

  tab.click("Play")
  wait_until(tab, "9:13")
  expect caption(tab) == "You’re following the Mayor." and tab.count(css(".rope")) == 0
  skip_to_noon(tab)
  expect has_times(tab, ["Charter at 9:41", "Writ at 10:40", "Unveiling at 11:07"])
  expect citations(tab) == ["Page 38, line 3."] and meddles(tab) == "1 meddle, par 2"
}

test "in a reprint, a cart stays hitched, and is never let go for her" {
  set_time_limit(120s)
  tab = watching(:reprint(16))
  take_over_at(tab, "10:00")
  if each(false, true) { tab.reload() }
  expect tab.attribute("Tow", "aria-pressed") == "true" and tab.count(css(".rope")) == 1
  expect meddles(tab) == "2 meddles, par 3"
    and course(tab) == "3 of 4 claims on course if you let go"
  skip_to_noon(tab)
  expect tab.count(css(".rope")) == 1 and meddles(tab) == "2 meddles, par 3"
  expect has_times(tab, ["Charter at 10:38", "Writ at 10:40", "Salute not by noon"])
  expect citations(tab) == ["Reprint 16, line 1."]
}

test "taken over just before she lets go, the caption and the counts are about the cart" {
  set_time_limit(120s)
  tab = watching(:reprint(1))
  wait_until(tab, "10:17")
  expect caption(tab) == "10:16. She lets go."
  tab.click("Pause")
  tab.press(",")
  expect clock(tab) == "10:16"
  expect caption(tab) == "She’s towing the Cake, which is wanted for the Feast."
  tab.click("Take over")
  expect caption(tab).starts_with("You’re towing the Cake")
  expect counts(tab)
    == ["1 meddle, par 2", "earns nothing", "2 of 3 claims on course if you let go"]
}

test "it's kept as that edition's morning alone, and gets no order after a reload or a rewind" {
  set_time_limit(120s)
  tab = come_back_to(ridden(:proofs, [], until: 210))
  ask_to_be_shown(tab, :revised)
  take_over_at(tab, "9:30")
  for is_reload in [true, false] {
    if is_reload {
      tab.reload()
    } else {
      turn_to(tab, :proofs)
      expect clock(tab) == "9:21"
      turn_to(tab, :revised)
    }

    expect stays_paused_at(tab, "9:30") and tab.count(css(".barrier")) == 1
    expect meddles(tab) == "2 meddles, par 3" and course(tab) == "5 of 6 claims on course"
  }

  for _ in 0..2 { tab.click("Rewind") }
  expect clock(tab) == "9:10" and meddles(tab) == "1 meddle, par 3"
  skip_to_noon(tab)
  expect tab.count(css(".barrier")) == 0 and meddles(tab) == "1 meddle, par 3"
  expect has_times(tab, ["Ban at 9:31", "Wedding at 10:57"])
  expect citations(tab) == [2, 4, 5, 6].map(line => "Page 44, line {line}.")
}

test "by mouse or keyboard, it stops a hastened clock, which then goes on at the usual speed" {
  tab = watching(:notes)
  tab.click("Faster")
  wait(1400ms)
  expect clock(tab) == "9:12" and tab.is_visible("Pause")
  match each("mouse", "enter", "space") {
    "mouse" => tab.click("Take over")
    key => {
      tab.focus("Back to my morning")
      tab.press("tab")
      tab.press(key)
    }
  }

  expect stays_paused_at(tab, "9:12") and tab.attribute("Faster", "aria-pressed") == "false"
  tab.press("b")
  wait(4200ms)
  expect clock(tab) == "9:18" and tab.count(css(".barrier")) == 0
}

test "an arrow key that was down during the demonstration doesn't ride off from its barrier" {
  tab = watching(:notes)
  wait_until(tab, "9:05")
  tab.key_down("right")
  tab.click("Take over")
  tab.key_repeat("right")
  tab.click("Play")
  wait(1s)
  tab.key_up("right")
  expect tab.count(css(".barrier")) == 1
}

test "a demonstration's ribbon and both ways out are in view in a small window, with all else for play" {
  set_time_limit(120s)
  tab = watching(:revised)
  for (width, height) in [(800, 600), (1070, 600), (390, 800), (320, 640)] {
    tab.resize(width, height)
    expect tab.is_visible("Take over") and tab.count(css(".controls button")) == 5
    expect is_all_for_play_in_view(tab, width, height)
    expect not tab.overflows_horizontally(css("html, .controls, .controls button"))
  }
}

test "a demonstration can't be taken over at noon, but can once it's rewound" {
  set_time_limit(120s)
  tab = watching(:revised)
  skip_to_noon(tab)
  tab.click("Back to the map")
  expect tab.is_disabled("Take over")
  tab.click("Rewind")
  expect not tab.is_disabled("Take over")
  for _ in 0..10 { tab.press(".") }
  expect tab.is_disabled("Take over")
  tab.click("Back to my morning")
  expect clock(tab) == "12:00" and meddles(tab) == "0 meddles, par 3" and citations(tab).size == 5
}

fn honors(tab: BrowserTab) -> List<Text?> {
  ["progress", "bests"].map(key => tab.stored(:local, key))
}

test "an empty slip earns nothing while an order of the demonstration's stands, and says so" {
  set_time_limit(120s)
  tab = watching(each(Edition.notes, Edition.reprint(60)))
  skip_to_noon(tab)
  expect tab.texts(css(".none")) == ["None. The author regrets nothing."]
  for button in ["Back to the map", "Rewind", "Take over"] { tab.click(button) }
  if each(false, true) { tab.reload() }
  skip_to_noon(tab)
  expect tab.count(css(".stamp")) == 1 and honors(tab) == [none, none]
  expect tab.texts(css(".none")) == [
    "You took this morning over, so it earns nothing. To be credited, give every order yourself.",
    "None. The author regrets nothing.",
  ]
  expect tab.texts(css(".noon footer button")) == ["Back to the map", "Ride it again", "Show me"]
}

// A visit would pass over a win of her own.
test "a par that she took over leaves her tick and her best alone, and a reload comes back to it" {
  set_time_limit(120s)
  tab = open_game()
  finish(tab, :notes, [Cue(0, :ring)] + Edition.notes.par_morning())
  tab.click("Show me")
  take_over_at(tab, "9:01")
  tab.click("Play")
  wait_until(tab, "9:05")
  tab.click("Block")
  skip_to_noon(tab)
  tab.reload()
  expect open_edition(tab) == ["Field Notes"] and ticked(tab) == ["Field Notes"]
  tab.click("Read it")
  expect tab.texts(css(".score > *")) == ["Field Notes", "1 meddle, par 1", "Best 2"]
  expect tab.count(css(".unearned")) == 1 and starred(tab) == []
}

test "with none of the demonstration's orders left, she can earn a star" {
  set_time_limit(120s)
  tab = watching(:notes)
  wait_until(tab, "9:05")
  match each("rewinds first", "rewinds after", "rides it again") {
    "rewinds first" => for button in ["Rewind", "Take over"] { tab.click(button) }
    "rewinds after" => for button in ["Take over", "Rewind"] { tab.click(button) }
    else => {
      tab.click("Take over")
      skip_to_noon(tab)
      tab.click("Ride it again")
    }
  }

  block_the_middle_bridge(tab)
  skip_to_noon(tab)
  expect starred(tab) == ["Field Notes"] and tab.count(css(".unearned")) == 0
  expect tab.is_visible("On to the First Draft")
}

fn is_warned(tab: BrowserTab) -> Bool { tab.texts(css(".tally > *")).has("earns nothing") }

test "the counts say that it earns nothing until she goes back before the demonstration's ride" {
  set_time_limit(120s)
  tab = watching(:notes)
  wait(2s)
  expect not is_warned(tab)
  go_back_to(tab, "9:01")
  tab.click("Take over")
  expect is_warned(tab)
  tab.reload()
  expect is_warned(tab)
  tab.click("Rewind")
  expect clock(tab) == "9:00" and not is_warned(tab)
  tab.press(".")
  expect is_warned(tab)
  tab.click("Rewind")
  block_the_middle_bridge(tab)
  expect not is_warned(tab)
  skip_to_noon(tab)
  expect ticked(tab) == ["Field Notes"] and starred(tab) == ["Field Notes"]
}

fn taken_over(edition: Edition, beat: Int) -> Trip {
  var trip = watched(edition, beat)
  trip.take_over()
  trip
}

// What's under the noon page's buttons is out of sight too.
fn is_told_at_noon(tab: BrowserTab, width: Int, height: Int) -> Bool {
  notice = tab.bounding_box(css(".noon .unearned"))
  is_in_view(tab, ".noon .unearned", width, height)
    and notice.y + notice.height <= tab.bounding_box(css(".noon footer")).y
}

test "in a small window, she can see all morning and at noon that it earns nothing" {
  set_time_limit(120s)
  (width, height) = each((800, 600), (390, 800))
  tab = come_back_to(taken_over(:revised, 700))
  tab.resize(width, height)
  expect clock(tab) == "10:10"
  tab.click("Faster")
  while clock(tab) != "12:00" {
    expect is_warned(tab) and is_in_view(tab, ".clock, .tally > *", width, height)
    wait(2s)
  }

  wait(2s)
  expect tab.count(css(".stamp")) == 1 and tab.texts(css(".noon .meddles")) == ["3 meddles, par 3"]
  expect is_told_at_noon(tab, width, height)
}

// The model reads the minute off the timeline, and notes if she goes on from before the first
// order.
test "however she goes back and forth, she's warned just while a demonstration's order stands" {
  set_time_limit(120s)
  (edition, seed) = (each(Edition.proofs, Edition.reprint(1)), each(0..3))
  first_order = edition.par_morning()[0].beat / 10
  tab = come_back_to(taken_over(edition, (first_order + 2) * 10))
  var dice = random.new(u64(seed)), is_her_own = false
  for _ in 0..25 {
    is_before_it = tab.attribute(css("#lanes .now"), "x")
        ?.replace("%", "")
        .to_float()
        .map(percent => (percent * 1.8).round() <= F64(first_order))
      else panic("the line has a place")
    expect is_warned(tab) == not (is_her_own or is_before_it)
    match dice.below(10) {
      0..=3 => tab.press(",")
      4..=6 => tab.press(".")
      7 => tab.press("z")
      8 => tab.reload()
      else => {
        is_her_own = is_her_own or is_before_it
        tab.press("p")
        wait(1s)
        tab.press("p")
      }
    }
  }
}

test "whatever the edition's claims, its noon says without scrolling that it earns nothing" {
  set_time_limit(120s)
  longest = editions.max_by(it => it.claims().sum(statement => sentence(statement).size))
    else panic("there are editions")
  tab = come_back_to(taken_over(each(Edition.notes, Edition.reprint(60), longest), 1799))
  tab.press("p")
  wait(3s)
  for (width, height) in [(800, 600), (390, 800), (390, 664), (1366, 650)] {
    tab.resize(width, height)
    expect is_told_at_noon(tab, width, height)
  }
}

test "with both warnings in the counts, all that was in view in a small window still is" {
  set_time_limit(120s)
  tab = come_back_to(
    hauling(taken_over(each(Edition.revised, Edition.reprint(60)), 700), :cake, :bakery)
  )
  tick_every_edition(tab)
  expect is_warned(tab) and course(tab).ends_with("on course if you let go")
  for (width, height) in [
    (800, 600), (1024, 640), (1069, 600), (1070, 600), (1366, 650), (390, 800), (390, 664),
    (320, 640),
  ] {
    tab.resize(width, height)
    expect is_all_for_play_in_view(tab, width, height)
    expect not tab.overflows_horizontally(css("html, .controls"))
  }
}

test "of two tabs that watch together, one can take over while the other watches on" {
  set_time_limit(120s)
  (rider, watcher) = (watching(:notes), watching(:notes))
  take_over_at(rider, "9:04")
  skip_to_noon(watcher)
  expect watcher.texts(css(".score > *")) == ["Demonstration", "Field Notes", "1 meddle, par 1"]
  rider.reload()
  expect stays_paused_at(rider, "9:04") and meddles(rider) == "1 meddle, par 1"
}

test "a double click on Take over doesn't press the button that takes its place" {
  set_time_limit(120s)
  tab = watching(:proofs)
  wait_until(tab, "9:13")
  tab.resize(each(390, 1280), 800)
  tab.double_click("Take over")
  expect stays_paused_at(tab, "9:13") and tab.count(css(".rope")) == 1

  // Both clicks still count if they're on one button.
  tab.double_click("Tow")
  expect tab.count(css(".rope")) == 1 and meddles(tab) == "3 meddles, par 2"
}
