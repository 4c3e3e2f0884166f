import test_tabs { open_tab }

type Ear {}

Ear is Speaker {
  fn strike(self, _context: AudioContext, _struck: Note) {}
}

with test_tabs, Speaker = Ear {}

fn heard() -> List<Note> { Speaker.strike.calls.map(call => call.args.struck) }

test "the bell is heard even if Ring is the first thing that's clicked" {
  open_tab("/").click("Ring")
  expect heard() == notes(:bicycle_bell)
}
