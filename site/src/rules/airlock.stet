// The airlock, and whom it lets in.
import ./body { Body }
import ./units { Heading, Point, centimeter, degree, degrees_of, full_turn, heading }

// How close her center has to be for her to take the handle, in meters.
pub const handle_reach = 1.25

pub data Airlock {
  handle: Point,
  // The way that the hatch faces, in degrees.
  outward: F64,
  // In centimeters a second.
  speed_limit: u8,
  // In degrees to either side of the handle.
  facing_limit: u8,
}

pub type Refusal = too_fast | facing_away | too_fast_and_facing_away

// The airlock decides by the same whole numbers that the gauges show. They're rounded up, so a
// gauge never reads as within a limit when she's just outside it.
pub data Reading { speed: Int, degrees_off: Int }

spec fn is_no_faster_than(body: Body, speed: Int) -> Bool {
  most = speed * centimeter * body.mass
  body.momentum.x * body.momentum.x + body.momentum.y * body.momentum.y <= most * most
}

spec fn are_within(one: Int, other: Int, degrees: Int) -> Bool {
  -degrees * degree <= one - other <= degrees * degree
    or one + full_turn - other <= degrees * degree
    or other + full_turn - one <= degrees * degree
}

// She's at the handle, and both her speed and her facing are within the limits.
pub spec fn may_enter(body: Body, lock: Airlock) -> Bool {
  lock.is_in_reach(body)
    and is_no_faster_than(body, lock.speed_limit)
    and are_within(body.heading, lock.bearing_from(body), lock.facing_limit)
}

fn root_rounded_up(square: Int) -> Int {
  require square >= 0
  claim result >= 0 and square <= result * result
  claim result == 0 or (result - 1) * (result - 1) < square

  root = square.isqrt()
  if root * root == square { root } else { root + 1 }
}

proof fn compares_as_its_square(square: Int, root: Int, unit: Int, limit: Int) {
  require unit > 0 and limit >= 0 and root >= 0 and square <= root * root
  require root == 0 or (root - 1) * (root - 1) < square
  claim (root.ceil_div(unit) <= limit) == (square <= (limit * unit) * (limit * unit))

  spec most = limit * unit
  prove (root.ceil_div(unit) <= limit) == (root <= most)
  prove if root <= most {
    root * root <= most * most
  } else {
    most * most <= (root - 1) * (root - 1)
  }
}

fn speed_of(body: Body) -> Int {
  claim every limit: u8 { (result <= limit) == is_no_faster_than(body, limit) }

  squared = body.momentum.x * body.momentum.x + body.momentum.y * body.momentum.y
  momentum = root_rounded_up(squared)
  unit = centimeter * body.mass
  prove every limit: u8 {
    (momentum.ceil_div(unit) <= limit) == is_no_faster_than(body, limit)
  } by {
    compares_as_its_square(squared, momentum, unit, limit)
  }

  momentum.ceil_div(unit)
}

fn degrees_between(one: Heading, other: Heading) -> Int {
  claim every limit: u8 { (result <= limit) == are_within(one, other, limit) }

  apart = (one - other).abs()
  min(apart, full_turn - apart).ceil_div(degree)
}

pub fn Airlock.bearing_from(self, body: Body) -> Heading {
  heading(degrees_of(@handle - body.center()))
}

pub fn Airlock.is_in_reach(self, body: Body) -> Bool {
  (@handle - body.center()).length() <= handle_reach
}

pub fn Airlock.reading(self, body: Body) -> Reading {
  Reading { speed: speed_of(body), degrees_off: degrees_between(body.heading, @bearing_from(body)) }
}

pub fn Airlock.refusal(self, reading: Reading) -> Refusal? {
  match (reading.speed <= @speed_limit, reading.degrees_off <= @facing_limit) {
    (true, true) => none
    (false, true) => :too_fast
    (true, false) => :facing_away
    (false, false) => :too_fast_and_facing_away
  }
}

pub fn Airlock.accepts(self, body: Body) -> Bool {
  claim result == may_enter(body, self)

  @is_in_reach(body) and @refusal(@reading(body)) is none
}
