// A morning as it's kept between visits. Nothing in the town is left to chance, so her orders are
// enough to live it all again.
import json { Json }
import ./morning { Order }
import ./story { noon }

pub type Beat = Int where 0 <= it <= noon

// A cue is an order that a demonstration gave. Any other is hers.
pub data Given { beat: Beat, order: Order, is_cue: Bool = false }

pub Given is Json {
  // Kept mornings have this older name.
  beat as "tick"

  // A held key gives an order in every beat, and the browser has only so much room.
  omits_defaults = true
}

pub data Diary {
  // The orders that were obeyed and still stand, in turn.
  orders: List<Given>,
  // The latest moment that she can come forward to.
  until: Beat,
  // The minute at whose start she's standing, if she has gone back.
  rewound_to: Int?,
}

pub Diary is Json

pub const blank_diary = Diary { orders: [], until: 0, rewound_to: none }
