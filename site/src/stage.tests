import test_tabs
import ./helpers { open_game, wait_until }

with test_tabs

test "the pencil mark goes once she blocks the street" {
  tab = open_game()
  expect tab.is_visible("Block here!")
  tab.press("b")
  expect not tab.is_visible("Block here!")
}

test "the pencil mark goes at 9:15, and is back if she rewinds" {
  tab = open_game()
  tab.click("Play")
  wait_until(tab, "9:14")
  expect tab.is_visible("Block here!")
  wait_until(tab, "9:15")
  expect not tab.is_visible("Block here!")
  tab.press(",")
  expect tab.is_visible("Block here!")
}
