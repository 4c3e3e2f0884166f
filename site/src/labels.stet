// Finds room for a name, on the map or the timeline, where it covers nothing that has to be read.
import ./point { Point }

pub data Patch { left: F64, top: F64, right: F64, bottom: F64 }

pub fn patch(middle: Point, width: F64, height: F64) -> Patch {
  Patch {
    left: middle.x - width / 2.0,
    top: middle.y - height / 2.0,
    right: middle.x + width / 2.0,
    bottom: middle.y + height / 2.0,
  }
}

pub fn Patch.overlaps(self, other: Patch) -> Bool {
  @left < other.right and other.left < @right and @top < other.bottom and other.top < @bottom
}

pub fn Patch.is_clear(self, sheet: Patch, taken: [Patch]) -> Bool {
  sheet.left <= @left
    and @right <= sheet.right
    and sheet.top <= @top
    and @bottom <= sheet.bottom
    and not taken.any(other => @overlaps(other))
}

// Text isn't measured, so this allows for the widest of the page's fonts.
pub fn width_of(words: Str, per_letter: F64) -> F64 { F64(words.char_count() + 1) * per_letter }
