// The widths that the code and the styles have to agree on, in pixels. A media query can't read a
// variable, so those are written out, and listed here. layout.tests fails if one is left behind.

// The map is never drawn narrower than this, and scrolls instead. The styles get it as
// --least-map-width. stage.css shows the swipe hint in a window that's narrower than this and the
// map's two margins, of 8 each.
pub const least_map_width = 620

// What the text and the book's edges need beside the map. The styles get it as --beside-map.
pub const beside_map = 450

// In a narrower window, the text goes under the map. app.css, chapter.css and masthead.css each
// have a media query for that.
pub const least_spread_width = least_map_width + beside_map
