import test_tabs { css, wait }
import ./editions { Edition }
import ./helpers {
  block_the_middle_bridge, click_map, clock, come_back_to, course, meddles, note_in_margin,
  open_game, skip_to_noon, wait_until,
}
import ./morning { Cue }
import ./town { Corner }
import ./walkthroughs { ridden }

with test_tabs

test "the page shows the claim, and that it's going to be wrong" {
  tab = open_game()
  expect tab.texts(css(".sentence")) == ["The Charter was signed before the Ban was cried."]
  expect tab.texts(css(".timing")) == ["Charter due 9:49", "Ban due 9:31"]
  expect tab.attribute(css(".mark"), "aria-label") == "Off course"
  expect tab.has_text(css(".marginal-note"), "the Messenger gets there first")
}

test "an event that has happened is no longer due" {
  tab = open_game()
  tab.click("Play")
  wait_until(tab, "9:33")
  expect tab.texts(css(".timing")) == ["Charter due 9:49", "Ban at 9:31"]
}

// He walks 31 stones to the bicycle and 67 by the lower bridge, which takes 54 minutes.
test "blocking the bridge puts the claim on course" {
  tab = open_game()
  block_the_middle_bridge(tab)
  expect tab.texts(css(".timing")) == ["Charter due 9:49", "Ban due 9:54"]
  expect tab.attribute(css(".mark"), "aria-label") == "On course"
  expect tab.has_text(css(".marginal-note"), "the book will be right")
}

test "the note doesn't promise a true book while a cart is still hitched" {
  tab = open_game()
  tab.click("Proofs")
  tab.click("Follow the Mayor")
  wait(4s)
  tab.click("Ring")
  tab.click("Follow the Statue")
  wait(3s)
  tab.click("Tow")
  click_map(tab, 550.0, 440.0)
  wait(7s)
  expect tab.count(css(".claims .wrong")) == 0
  expect not tab.has_text(css(".marginal-note"), "the book will be right")
  tab.click("Tow")
  expect tab.has_text(css(".marginal-note"), "the book will be right")
}

test "with the Statue held short of the Cross, the count and the note both say to let go" {
  set_time_limit(120s)
  orders = Edition.proofs.par_morning()[..4] + [Cue(120, :ride_to(Corner.pillory.stone()))]
  tab = come_back_to(ridden(:proofs, orders, until: 400))
  expect course(tab) == "3 of 3 claims on course if you let go"
  expect tab.texts(css(".marginal-note"))
    == ["Every claim is on course, so long as I let go of this cart once it stops."]

  if each(true, false) { tab.click("Tow") } else { click_map(tab, 610.0, 350.0) }
  expect course(tab) == "3 of 3 claims on course"
  expect tab.has_text(css(".marginal-note"), "the book will be right")
  skip_to_noon(tab)
  expect tab.texts(css(".timing"))[4..] == ["Unveiling at 10:31", "Writ at 10:40"]
  expect tab.count(css(".stamp")) == 1 and meddles(tab) == "2 meddles, par 2"
}

test "only the claims that are off course are marked, wherever they come on the page" {
  tab = open_game()
  tab.click("First Draft")
  expect tab.texts(css(".wrong .sentence")) == ["The Wedding was held before the Writ was served."]
}

test "the Proofs' lesson changes while the Statue is hitched" {
  tab = open_game()
  tab.click("Proofs")
  tab.click("Follow the Statue")
  wait_until(tab, "9:08")
  tab.click("Tow")
  expect course(tab) == "1 of 3 claims on course if you let go"
  expect note_in_margin(tab) == "The Statue will follow me now. It’s wanted at the Market Cross."
  tab.click("Tow")
  expect note_in_margin(tab).starts_with("That Statue will take all morning.")
}

test "the note says to rewind once the Arrest has happened, and not before" {
  tab = come_back_to(ridden(:revised, [], until: 1600))
  expect clock(tab) == "11:40"
  expect note_in_margin(tab) == "The Arrest was never meant to happen. I shall have to rewind."
  for _ in 0..2 { tab.press(",") }
  expect clock(tab) == "11:38" and note_in_margin(tab).starts_with("The Arrest needs the Messenger")
}
