import test_tabs { css }
import ./helpers { open_game }

with test_tabs

test "each style sheet turns from one column to two at the width that the code goes by" {
  tab = open_game()
  for width in [least_spread_width - 1, least_spread_width] {
    is_spread = width == least_spread_width
    tab.resize(width, 800)
    (map, text) = (tab.bounding_box(css(".map-leaf")), tab.bounding_box(css(".text-leaf")))
    expect (text.x >= map.x + map.width) == is_spread

    // In one column, the claims come ahead of the heading, and the tabs go under the title.
    (heading, claims) = (tab.bounding_box(css(".text-leaf h2")), tab.bounding_box(css(".claims")))
    expect (heading.y < claims.y) == is_spread
    (title, tabs) = (tab.bounding_box(css("h1")), tab.bounding_box(css("nav")))
    expect (tabs.x >= title.x + title.width) == is_spread
  }
}

// A heading that's hidden is taken out of the column, and so no longer fills its width.
test "in a short window, the chapter's heading is hidden only beside the map" {
  tab = open_game()
  tab.click("Revised Edition")
  for width in [least_spread_width - 1, least_spread_width] {
    tab.resize(width, 700)
    (heading, claims) = (tab.bounding_box(css(".text-leaf h2")), tab.bounding_box(css(".claims")))
    expect (heading.width < claims.width) == (width == least_spread_width)
  }
}

test "the swipe hint comes just where the map at its narrowest no longer fits" {
  tab = open_game()
  fitting = least_map_width + 2 * 8
  for width in [fitting - 1, fitting] {
    tab.resize(width, 800)
    expect tab.bounding_box(css("#town")).width == F64(least_map_width)
    expect tab.overflows_horizontally(css("#window")) == (width < fitting)
    expect tab.is_visible("Swipe the map to see the rest") == (width < fitting)
  }
}
