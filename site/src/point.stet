// A position on the map, or a direction across it, with y pointing down.
pub data Point { x: F64 = 0.0, y: F64 = 0.0 }
pub Point is vector

pub fn at(x: F64, y: F64) -> Point { Point { x, y } }

pub fn Point.length(self) -> F64 { (@x * @x + @y * @y).sqrt() }
pub fn Point.distance(self, other: Point) -> F64 { (other - self).length() }
pub fn Point.dot(self, other: Point) -> F64 { @x * other.x + @y * other.y }

// The point that's a fraction of the way from this one to the other.
pub fn Point.toward(self, other: Point, fraction: F64) -> Point { self + (other - self) * fraction }

// The direction at a right angle to this one, with a length of 1.
pub fn Point.across(self) -> Point { at(-@y, @x) / @length() }

// As SVG writes a point.
pub fn Point.pair(self) -> Text { "{@x.to_fixed(1)} {@y.to_fixed(1)}" }
