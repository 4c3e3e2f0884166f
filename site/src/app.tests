import test_tabs { css, open_tab }

with test_tabs

test "the map names each square" {
  tab = open_tab("/")
  expect tab.texts(css(".place-name")) == [
    "West Gate", "Bishop’s Palace", "The Meadow", "St Tardy’s", "Market Cross", "Town Hall",
    "Bakery", "The Battery", "The Goose",
  ]
}
