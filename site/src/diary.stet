// A morning as it's kept between visits. Nothing in the town is left to chance, so her orders are
// enough to live it all again.
import json { Json }
import ./morning { Order }
import ./story { noon }

pub type Beat = Int where 0 <= it <= noon

// An order that was obeyed. It's hers, unless a demonstration gave it.
pub data Given { beat: Beat, order: Order, is_demonstrated: Bool = false }

pub Given is Json {
  // Kept mornings have these older names.
  beat as "tick"
  is_demonstrated as "is_cue"

  // A held key gives an order in every beat, and the browser has only so much room.
  omits_defaults = true
}

pub data Diary {
  // The orders that were obeyed, in turn, with any that she has rewound but can come forward to.
  orders: List<Given>,
  // The latest moment that she can come forward to.
  until: Beat,
  // The minute at whose start she's standing, if she has gone back.
  rewound_to: Int?,
}

pub Diary is Json

pub const blank_diary = Diary { orders: [], until: 0, rewound_to: none }
