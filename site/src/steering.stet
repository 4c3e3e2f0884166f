// Turns the direction of the arrow keys into a place on the streets.
import ./point { Point, at }
import ./routes { Stone }
import ./town { network, points }

// Looking this many stones ahead and behind forgives a turn that's taken a little early or late.
const horizon = 7

// A street that runs nearly across the direction doesn't count as going that way.
const least_gain = 24.0

// Takes the browser's name for a key, in lower case.
pub table direction_of(key: Str) -> Point? {
  "arrowleft" or "a"  => at(-1.0, 0.0)
  "arrowright" or "d" => at(1.0, 0.0)
  "arrowup" or "w"    => at(0.0, -1.0)
  "arrowdown" or "s"  => at(0.0, 1.0)
  else                => none
}

// The nearby stone that's furthest in the direction, or none if no street goes that way.
pub fn steer(from: Stone, direction: Point) -> Stone? {
  if direction.length() == 0.0 { return none }

  var best: Stone? = none, best_gain = least_gain
  for stone in nearby(from) {
    gain = (points[stone] - points[from]).dot(direction) / direction.length()
    if gain > best_gain {
      best = stone
      best_gain = gain
    }
  }

  best
}

fn nearby(from: Stone) -> Set<Stone> {
  var found = Set.of([from])
  for _ in 0..horizon {
    for stone in copy found {
      for next in network.links[stone] { found.add(next) }
    }
  }

  found
}
