import test_tabs { wait }
import ./helpers { clock, open_game }

with test_tabs

test "the clock runs at a minute and a half a second, and only when it isn't paused" {
  tab = open_game()
  wait(2s)
  expect clock(tab) == "9:00"
  tab.click("Play")
  wait(4300ms)
  tab.click("Pause")
  wait(2s)
  expect clock(tab) == "9:06"
}

// The last event of the Field Notes is the Charter, at 9:49:12, which takes 32.8 seconds to reach.
test "once everything has happened, the clock runs at eighteen minutes a second" {
  set_time_limit(120s)
  tab = open_game()
  tab.click("Play")
  wait(34s)
  expect clock(tab) == "10:10"
  wait(1s)
  expect clock(tab) == "10:28"
  wait(4s)
  expect clock(tab) != "12:00"
  wait(3s)
  expect clock(tab) == "12:00"
}
