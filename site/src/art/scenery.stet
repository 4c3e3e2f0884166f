// Decides where the river runs, and where the houses and trees stand. It's all worked out when the
// page is built, and none of it affects the game.
import random
import ../point { Point, at }
import ../town { points, width }
import ./landmarks { landmarks }

pub type Kind = cottage | townhouse | tree | tuft
pub data Ornament { kind: Kind, base: Point, tint: Int }

pub const cartouche = at(256.0, 38.0)
pub const compass = at(66.0, 428.0)

pub fn river_x(y: F64) -> F64 { 384.0 - y * y / 9000.0 + 13.0 * (y / 62.0 + 1.6).sin() }

// The line down the middle of the river, moved sideways by `offset`.
pub fn river_path(offset: F64) -> Text {
  "M" + List
    .filled_by(66, i => F64(i - 1) * 10.0)
    .map(y => at(river_x(y) + offset, y).pair())
    .join("L")
}

// From the top of the map down, so that nearer things are painted over farther ones.
pub const ornaments: List<Ornament> = scatter()

// Tries each spot of a staggered grid, and nudges it so that the rows don't show.
fn scatter() -> List<Ornament> {
  var rng = random.new(1687), placed = List<Ornament>()
  for row in 0..34 {
    for column in 0..36 {
      spot = at(20.0 + F64(column) * 27.0 + F64(row % 2) * 13.0, 36.0 + F64(row) * 17.3)
      base = spot + at(rng.float() - 0.5, rng.float() - 0.5) * 8.0
      if kind_for(base, rng.below(100)) is some(kind) {
        placed.push(Ornament { kind, base, tint: rng.below(3) })
      }
    }
  }

  placed
}

// Houses line the streets, most thickly on the east bank, and the country begins behind them.
fn kind_for(base: Point, roll: Int) -> Kind? {
  middle = base - at(0.0, 9.0)
  if is_taken(middle) { return none }

  var to_street = width
  for stone in points { to_street = min(to_street, stone.distance(middle)) }
  if to_street < 22.0 { return none }

  is_in_town = base.x > river_x(base.y)
  if is_in_town and to_street < 42.0 {
    return if roll < 45 { Kind.cottage } else if roll < 84 { Kind.townhouse } else { Kind.tree }
  }

  if to_street < 34.0 and roll < 18 { return Kind.cottage }
  if roll < 34 { Kind.tree } else if roll < 66 { Kind.tuft } else { none }
}

// Leaves room for the river, the lettering, and each square's building and labels.
fn is_taken(point: Point) -> Bool {
  (point.x - river_x(point.y)).abs() < 42.0
    or is_inside(point, cartouche, 112.0, 44.0)
    or is_inside(point, compass, 42.0, 48.0)
    or landmarks.any(landmark => {
      is_inside(point, landmark.base() - at(0.0, 32.0), 52.0, 50.0)
        or is_inside(point, landmark.square.point() + at(0.0, 26.0), 58.0, 34.0)
    })
}

fn is_inside(point: Point, middle: Point, half_width: F64, half_height: F64) -> Bool {
  (point.x - middle.x).abs() < half_width and (point.y - middle.y).abs() < half_height
}
