// The tools, and what a player decides about a throw.
import ./body { Kilograms }
import ./units { Point, degrees_of, toward }

// `top_speed` is how fast her hardest throw sends a tool, in meters a second.
pub table Tool | label: Str   | mass: Kilograms | top_speed: F64 {
  flashlight   | "Flashlight" | 2               | 12.0
  wrench       | "Wrench"     | 4               | 11.0
  hammer       | "Hammer"     | 6               | 10.0
  drill        | "Drill"      | 8               | 9.0
  battery      | "Battery"    | 12              | 8.0
}

pub const least_strength = 10
pub const widest_offset = 40

// How far ahead of her center she lets go, in meters.
const follow_through = 0.3

// In degrees, clockwise from the right.
pub type Direction = Int where 0 <= it < 360

// As a percentage of the tool's top speed.
pub type Strength = Int where least_strength <= it <= 100

// In centimeters to the right of her center, looking along the throw. That turns her clockwise.
pub type Offset = Int where -widest_offset <= it <= widest_offset

pub data Aim { direction: Direction, strength: Strength, offset: Offset = 0 }

pub fn Aim.forward(self) -> Point { toward(F64(@direction)) }

// Where she lets go, measured from her center.
pub fn Aim.hand(self) -> Point {
  @forward() * follow_through + @forward().perpendicular() * (F64(@offset) / 100.0)
}

pub fn Aim.impulse(self, tool: Tool) -> Point {
  @forward() * (F64(tool.mass) * tool.top_speed * F64(@strength) / 100.0)
}

pub fn Aim.nudged(self, direction: Int = 0, strength: Int = 0, offset: Int = 0) -> Aim {
  Aim {
    direction: (@direction + direction).floor_mod(360),
    strength: (@strength + strength).clamp(least_strength, 100),
    offset: (@offset + offset).clamp(-widest_offset, widest_offset),
  }
}

test "a nudge goes round the circle, but stops at the ends of the other ranges" {
  aim = Aim { direction: 0, strength: 100, offset: -40 }
  expect aim.nudged(direction: -1, strength: 1, offset: -1) == Aim { ..aim, direction: 359 }
}

// A throw is drawn as an arrow from her center, which grows with its strength. These are in meters.
const arrow_stub = 0.8
const arrow_per_percent = 0.03

pub fn Aim.arrow_length(self) -> F64 { arrow_stub + arrow_per_percent * F64(@strength) }

// The aim whose arrow comes closest to `target`, which is measured from her center.
pub fn Aim.pointed_at(self, target: Point) -> Aim {
  percent = (target.length() - arrow_stub) / arrow_per_percent
  Aim {
    ..self,
    direction: nearest_direction(degrees_of(target)),
    strength: percent.round().to_int_clamped(least_strength, 100),
  }
}

test "pointing at an arrow's tip gives its aim" (aim: Aim) {
  other = Aim { ..aim, direction: 0, strength: 50 }
  expect other.pointed_at(aim.forward() * aim.arrow_length()) == aim
}

pub fn nearest_direction(degrees: F64) -> Direction {
  degrees.round().floor_mod(360.0).to_int_clamped(0, 359)
}

expect [-90.2, 359.6, 725.0].map(nearest_direction) == [270, 0, 5]
