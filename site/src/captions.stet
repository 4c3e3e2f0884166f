// The caption under the map. It's the commentary, unless an order has just been refused.
import ./commentary { commentary, excuse, news_beats }
import ./current
import ./morning { Refusal }

// Why the last order was refused, and at which beat.
var refused: (Refusal, Int)? = none

pub live words = match @refused {
  some((refusal, then)) if current.now.beat - then < news_beats / 2 => Text(excuse(refusal))
  else => commentary(current.trip)
}

pub fn show_refusal(refusal: Refusal) { @refused = (refusal, current.now.beat) }

pub fn forget_refusal() { @refused = none }
