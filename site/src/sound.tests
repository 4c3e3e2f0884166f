import test_tabs { css, open_tab }
import ./helpers { click_map, open_game, skip_to_noon, wait_until }

type Way = button | key | finger
type Ear {}

Ear is Speaker {
  fn strike(self, _context: AudioContext, _struck: Note) {}
}

with test_tabs

fn heard() -> List<Note> { Speaker.strike.calls.map(call => call.args.struck) }

test "the bell is heard even if Ring is the first thing that's clicked" with Speaker = Ear {} {
  open_tab("/").click("Ring")
  expect heard() == notes(:bicycle_bell)
}

test "however it's rung, the bell is heard once if the sound is on, and never if it's off"
    with Speaker = Ear {} {
  set_time_limit(120s)
  tab = open_tab("/")
  (was_muted, is_toggled) = (each(false, true), each(false, true))
  tab.store(:local, "muted", "{was_muted}")
  if is_toggled { tab.click("Sound") }
  match each(Way.button, :key, :finger) {
    :button => tab.click("Ring")
    :key => tab.press("r")
    :finger => tab.tap("Ring")
  }

  expect heard() == if was_muted == is_toggled { notes(:bicycle_bell) } else { [] }
}

test "a first morning has the Messenger's grumble, a chime for each event, and noon's"
    with Speaker = Ear {} {
  set_time_limit(120s)
  tab = open_game()
  tab.click("Sound")
  click_map(tab, 385.0, 328.0)
  wait_until(tab, "9:03")
  tab.click("Block")
  skip_to_noon(tab)
  expect heard() == notes(:grumble) + notes(:event) + notes(:event) + notes(:noon)
}

// This one leaves the page its real speaker.
test "the bell rings with the sound on, which stays off once it's turned off" {
  tab = open_tab("/")
  expect tab.attribute("Sound", "aria-pressed") == "true"
  tab.click("Ring")
  expect tab.count(css(".peal")) == 1
  tab.click("Sound")
  tab.reload()
  expect tab.attribute("Sound", "aria-pressed") == "false"
}
