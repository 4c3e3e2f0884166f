import test_tabs { BrowserTab, css, wait }
import ./controls { Command }
import ./editions { Edition }
import ./helpers {
  block_the_middle_bridge, clock, open_edition, open_game, skip_to_noon, wait_until,
}
import ./morning { Morning }

with test_tabs

test "a morning outlasts a reload and a look at another edition, and can still be rewound" {
  set_time_limit(120s)
  tab = open_game()
  block_the_middle_bridge(tab)
  wait_until(tab, "9:21")
  tab.click("Pause")
  tab.reload()
  wait(2s)
  expect clock(tab) == "9:21" and tab.is_visible("Play") and tab.count(css(".barrier")) == 1

  tab.click("Proofs")
  expect clock(tab) == "9:00"
  tab.click("Field Notes")
  expect clock(tab) == "9:21"
  tab.click("Rewind")
  expect clock(tab) == "9:11"
  for _ in 0..10 { tab.press(".") }
  expect clock(tab) == "9:21"

  skip_to_noon(tab)
  expect tab.texts(css(".timing")) == ["Charter at 9:49", "Ban at 9:54"]
  expect tab.count(css(".errata li")) == 0 and tab.count(css(".stamp")) == 1
}

test "a morning that reached noon comes back at noon, until she rides it again" {
  tab = open_game()
  skip_to_noon(tab)
  tab.reload()
  expect clock(tab) == "12:00" and tab.count(css("dialog")) == 0
  tab.click("Read it")
  expect tab.texts(css(".errata li"))
    == ["Page 3, line 1. For “signed before” read “signed after”."]

  tab.click("Ride it again")
  tab.reload()
  expect clock(tab) == "9:00" and open_edition(tab) == ["Field Notes"]
}

type Absence = reload | other_edition | other_edition_and_reload
type Step = press(Command) | follow(u8) | steer(is_east: Bool) | pass(frames: u8) | leave(Absence)
type Steps = List<Step> where it.size <= 12

fn go_away(tab: BrowserTab, edition: Edition, absence: Absence) {
  // Only a reload while the clock runs may lose anything.
  if absence == :reload {
    if tab.count(css("[aria-label=Pause]")) == 1 { tab.press("p") }
    has_won = clock(tab) == "12:00" and tab.count(css(".claims .wrong")) == 0
    tab.reload()
    if has_won { tab.click(edition.title) }
    return
  }

  tab.click((edition.next() else Edition.notes).title)
  tab.press("b")
  if absence == :other_edition_and_reload { tab.reload() }
  tab.click(edition.title)
}

// All that shows after each step, and at noon. Someone who stays just stops the clock instead.
fn seen(edition: Edition, steps: [Step], stays: Bool) -> List<(Text, Int, Int)> {
  tab = open_game(browser: if stays { "stays" } else { "leaves" })
  tab.click(edition.title)
  cast = Morning(edition.events()).walkers
  var sights = List<(Text, Int, Int)>()
  for step in steps {
    match step {
      :press(command) => tab.press(command.keys)
      :follow(who) => if clock(tab) != "12:00" {
        tab.click("Follow the {cast[Int(who) % cast.size].actor.title}")
        wait(3s)
      }
      :steer(is_east) => {
        tab.key_down(if is_east { "d" } else { "a" })
        wait(600ms)
        tab.key_up(if is_east { "d" } else { "a" })
      }
      :pass(frames) => wait(200ms * (Int(frames) % 32))
      :leave(absence) => if stays {
        tab.click("How to play")
        tab.click("Close")
      } else {
        go_away(tab, edition, absence)
      }
    }

    if tab.count(css("dialog")) == 1 { tab.press("escape") }
    sights.push((tab.screen(), tab.count(css(".barrier")), tab.count(css(".rope"))))
  }

  if clock(tab) != "12:00" {
    if tab.attribute("Faster", "aria-pressed") == "true" { tab.press("f") }
    skip_to_noon(tab)
  }

  sights.push((tab.screen(), 0, 0))
  tab.close()
  sights
}

test "whenever and however she leaves, the game goes on as if she had never gone" (
  edition: Edition,
  before: Steps,
  absence: Absence,
  after: Steps,
) {
  set_time_limit(120s)
  steps = before + [Step.leave(absence)] + after
  expect seen(edition, steps, false) == seen(edition, steps, true)
}
