// The plan of Nether Tarrying: its corners, the streets between them, and the stones that pave
// them.
import ./point { Point, at }
import ./routes { Network, Stone }

pub const width = 1000.0
pub const height = 620.0

// Roughly how far apart a street's stones are.
const stone_spacing = 10.0

// A corner with a name is a square, where things happen.
pub table Corner | x: F64 | y: F64 | title: Str? {
  gate           | 55.0   | 335.0  | "West Gate"
  palace         | 135.0  | 135.0  | "Bishop’s Palace"
  meadow         | 110.0  | 535.0  | "The Meadow"
  church         | 615.0  | 130.0  | "St Tardy’s"
  cross          | 610.0  | 350.0  | "Market Cross"
  hall           | 780.0  | 280.0  | "Town Hall"
  bakery         | 915.0  | 120.0  | "Bakery"
  battery        | 915.0  | 555.0  | "The Battery"
  inn            | 600.0  | 560.0  | "The Goose"
  fork           | 170.0  | 325.0  | none
  orchard        | 215.0  | 230.0  | none
  mill           | 285.0  | 140.0  | none
  toll           | 295.0  | 330.0  | none
  tannery        | 255.0  | 505.0  | none
  upper_quay     | 465.0  | 130.0  | none
  middle_quay    | 475.0  | 325.0  | none
  lower_quay     | 445.0  | 520.0  | none
  well           | 545.0  | 230.0  | none
  pump           | 680.0  | 215.0  | none
  lychgate       | 760.0  | 110.0  | none
  dovecote       | 925.0  | 290.0  | none
  pillory        | 550.0  | 440.0  | none
  forge          | 730.0  | 430.0  | none
  stables        | 760.0  | 555.0  | none
  ropewalk       | 865.0  | 415.0  | none
}

// `bend` is how far the street's middle is from a straight line, to the right as you go.
pub data Street { from: Corner, to: Corner, bend: F64 }

fn street(from: Corner, to: Corner, bend: F64) -> Street { Street { from, to, bend } }

pub const bridges: List<Street> = [
  street(:mill, :upper_quay, 0.0),
  street(:toll, :middle_quay, 0.0),
  street(:tannery, :lower_quay, 0.0),
]

const west_bank: List<Street> = [
  street(:gate, :fork, 5.0),
  street(:fork, :toll, -6.0),
  street(:fork, :orchard, -6.0),
  street(:orchard, :palace, -10.0),
  street(:orchard, :mill, 6.0),
  street(:palace, :mill, -8.0),
  street(:toll, :tannery, 12.0),
  street(:fork, :meadow, -22.0),
  street(:meadow, :tannery, 10.0),
]

const east_bank: List<Street> = [
  street(:upper_quay, :church, 8.0),
  street(:upper_quay, :well, 8.0),
  street(:well, :middle_quay, -6.0),
  street(:well, :pump, 8.0),
  street(:church, :pump, 8.0),
  street(:church, :lychgate, 8.0),
  street(:lychgate, :bakery, 8.0),
  street(:lychgate, :pump, -8.0),
  street(:pump, :hall, 14.0),
  street(:bakery, :dovecote, -16.0),
  street(:hall, :dovecote, 8.0),
  street(:middle_quay, :cross, 8.0),
  street(:cross, :hall, 12.0),
  street(:cross, :pillory, -5.0),
  street(:cross, :forge, 8.0),
  street(:middle_quay, :lower_quay, -10.0),
  street(:pillory, :lower_quay, -8.0),
  street(:lower_quay, :inn, 12.0),
  street(:inn, :stables, 8.0),
  street(:forge, :stables, 8.0),
  street(:forge, :ropewalk, -8.0),
  street(:dovecote, :ropewalk, -10.0),
  street(:ropewalk, :battery, 22.0),
  street(:stables, :battery, 10.0),
]

pub const streets: List<Street> = bridges + west_bank + east_bank

// Where each stone lies. The corners come first, and then each street's own stones.
pub const points: List<Point> = Corner.all.map(corner => corner.point()) + streets.flat_map(paving)

pub const network: Network = join_stones()

pub fn Corner.point(self) -> Point { at(@x, @y) }
pub fn Corner.stone(self) -> Stone { Stone(Int(self)) }

// A square is an oval round its corner, and takes in the first stones of each street.
pub const squares: List<Corner> = Corner.all.filter(corner => corner.title is not none)
pub const square_radii = at(32.0, 20.0)

pub fn is_square(stone: Stone) -> Bool {
  point = points.get(stone) else return false
  squares.any(square => {
    offset = point - square.point()
    at(offset.x / square_radii.x, offset.y / square_radii.y).length() <= 1.0
  })
}

pub fn nearest_stone(point: Point) -> Stone {
  var nearest: Stone = 0
  for stone, candidate in points {
    if candidate.distance(point) < points[nearest].distance(point) { nearest = stone }
  }

  nearest
}

// A street is a quadratic curve, and this is its control point.
pub fn Street.control(self) -> Point {
  (from, to) = (@from.point(), @to.point())
  from.toward(to, 0.5) + (to - from).across() * (@bend * 2.0)
}

pub fn Street.point(self, fraction: F64) -> Point {
  first = @from.point().toward(@control(), fraction)
  second = @control().toward(@to.point(), fraction)
  first.toward(second, fraction)
}

// The stones between a street's two corners, evenly spaced along its curve.
fn paving(street: Street) -> List<Point> {
  samples = List.filled_by(1001, i => street.point(F64(i) / 1000.0))
  var traveled: List<F64> = [0.0]
  for i in 1..samples.size {
    traveled.push(traveled[i - 1] + samples[i - 1].distance(samples[i]))
  }

  length = traveled[1000]
  steps = (length / stone_spacing).round().to_int_clamped(1, 100)
  List.filled_by(steps - 1, i => {
    samples[traveled.partition_point(so_far => so_far < length * F64(i + 1) / F64(steps))]
  })
}

fn join_stones() -> Network {
  var joined = Network(points.size), next: Stone = Corner.all.size
  for way in streets {
    var previous = way.from.stone()
    for _ in paving(way) {
      joined.join(previous, next)
      previous = next
      next += 1
    }

    joined.join(previous, way.to.stone())
  }

  joined
}
