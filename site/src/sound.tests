import test_tabs { open_tab }

type Way = button | key | finger
type Ear {}

Ear is Speaker {
  fn strike(self, _context: AudioContext, _struck: Note) {}
}

with test_tabs, Speaker = Ear {}

fn heard() -> List<Note> { Speaker.strike.calls.map(call => call.args.struck) }

test "the bell is heard even if Ring is the first thing that's clicked" {
  open_tab("/").click("Ring")
  expect heard() == notes(:bicycle_bell)
}

test "however it's rung, the bell is heard once if the sound is on, and never if it's off" {
  set_time_limit(120s)
  tab = open_tab("/")
  (was_muted, is_toggled) = (each(false, true), each(false, true))
  tab.store(:local, "muted", "{was_muted}")
  if is_toggled { tab.click("Sound") }
  match each(Way.button, :key, :finger) {
    :button => tab.click("Ring")
    :key => tab.press("r")
    :finger => tab.tap("Ring")
  }

  expect heard() == if was_muted == is_toggled { notes(:bicycle_bell) } else { [] }
}
