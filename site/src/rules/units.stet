// The rules count in whole millionths of a meter or a degree, so that what one body gains is
// exactly what another loses. Floats are only for geometry and for drawing.
import vectors { Vec2, vec2 }

part proofs/units

pub const meter = 1_000_000
pub const centimeter = 10_000
pub const degree = 1_000_000
pub const full_turn = 360 * degree
pub const ticks_per_second = 120
pub const ticks_per_tenth = ticks_per_second / 10

// A point or a direction in meters. As on a canvas, y points down.
pub type Point = Vec2<F64>

// A direction, clockwise from the right, in millionths of a degree.
pub type Heading = Int where 0 <= it < full_turn

// A position, a velocity or a momentum, in millionths.
pub data Exact { x: Int = 0, y: Int = 0 }

pub fn Exact.plus(self, other: Exact) -> Exact { Exact { x: @x + other.x, y: @y + other.y } }
pub fn Exact.minus(self, other: Exact) -> Exact { Exact { x: @x - other.x, y: @y - other.y } }
pub fn Exact.cross(self, other: Exact) -> Int { @x * other.y - @y * other.x }

pub fn Exact.dot(self, other: Exact) -> i128 { i128(@x) * other.x + i128(@y) * other.y }

pub spec fn is_no_longer_than(x: Int, y: Int, length: Int) -> Bool {
  x * x + y * y <= length * length
}

pub fn Exact.is_within(self, length: Size, of: Exact) -> Bool {
  claim result == is_no_longer_than(@x - of.x, @y - of.y, length)

  // Ruling out what's far away first keeps the squares small.
  (x, y) = (@x - of.x, @y - of.y)
  -length <= x <= length and -length <= y <= length and x * x + y * y <= length * length
}

// Their lengths differ by `slack` at most. Comparing each with every length avoids a square root.
pub spec fn are_as_long(one: Exact, other: Exact, slack: Int) -> Bool {
  is_nearly_as_short(one, other, slack) and is_nearly_as_short(other, one, slack)
}

spec data Length { value: Int }

spec fn is_nearly_as_short(one: Exact, other: Exact, slack: Int) -> Bool {
  every length: Length {
    if length.value >= 0 and is_no_longer_than(other.x, other.y, length.value) {
      is_no_longer_than(one.x, one.y, length.value + slack)
    }
  }
}

// Turns back the part that's along `normal`, as a mirror does.
pub fn Exact.reflected(self, normal: Exact) -> Exact {
  require normal != Exact {}
  claim are_as_long(result, self, 2)

  scale = normal.dot(normal)
  twice = 2 * @dot(normal)
  after = Exact { x: @x - Int(twice * normal.x / scale), y: @y - Int(twice * normal.y / scale) }
  proof rounding_keeps_length(
    self,
    after,
    @x * scale - twice * normal.x,
    @y * scale - twice * normal.y,
    scale,
  )
  after
}

pub fn Exact.share(self, part: Int, whole: Int) -> Exact {
  Exact { x: @x * part / whole, y: @y * part / whole }
}

pub fn Exact.point(self) -> Point { vec2(from_millionths(@x), from_millionths(@y)) }

pub fn exact(point: Point) -> Exact {
  Exact { x: to_millionths(point.x), y: to_millionths(point.y) }
}

pub fn from_millionths(count: Int) -> F64 { F64(count) / 1e6 }

pub fn to_millionths(number: F64) -> Int {
  (number * 1e6).round().to_int() else panic("{number} is too large to count")
}

pub fn heading(degrees: F64) -> Heading { to_millionths(degrees).floor_mod(full_turn) }

// A step of one meter in this direction.
pub fn toward(degrees: F64) -> Point {
  vec2(degrees.to_radians().cos(), degrees.to_radians().sin())
}

pub fn degrees_of(direction: Point) -> F64 { direction.y.atan2(direction.x).to_degrees() }

expect heading(-90.0) == 270 * degree
expect exact(toward(90.0)) == Exact { x: 0, y: meter }
expect heading(degrees_of(vec2(-1.0, -1.0))) == 225 * degree
