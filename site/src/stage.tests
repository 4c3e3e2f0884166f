import test_tabs
import ./helpers { open_game }

with test_tabs

test "the pencil mark goes once she blocks the street" {
  tab = open_game()
  expect tab.is_visible("Block here!")
  tab.press("b")
  expect not tab.is_visible("Block here!")
}
