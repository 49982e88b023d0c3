// The airlock, and whom it lets in.
import ./body { Body }
import ./units {
  Exact, Heading, centimeter, degree, degrees_of, full_turn, heading, is_no_longer_than,
  to_millionths,
}

// How close her center has to be for her to take the handle, in meters.
pub const handle_reach = 1.25
const exact_reach: Size = to_millionths(handle_reach)

pub data Airlock {
  handle: Exact,
  // The way that the hatch faces, in degrees.
  outward: F64,
  // In centimeters a second.
  speed_limit: u8,
  // In degrees to either side of the handle.
  facing_limit: u8,
}

pub type Refusal = too_fast | facing_away | too_fast_and_facing_away

// The airlock decides by the same whole numbers that the gauges show. They're rounded up, so a
// gauge never reads as within a limit when she's just outside it.
pub data Reading { speed: Int, degrees_off: Int }

spec fn is_no_faster_than(body: Body, speed: Int) -> Bool {
  most = speed * centimeter * body.mass
  body.momentum.x * body.momentum.x + body.momentum.y * body.momentum.y <= most * most
}

spec fn are_within(one: Int, other: Int, degrees: Int) -> Bool {
  -degrees * degree <= one - other <= degrees * degree
    or one + full_turn - other <= degrees * degree
    or other + full_turn - one <= degrees * degree
}

// She's at the handle, and both her speed and her facing are within the limits.
pub spec fn may_enter(body: Body, lock: Airlock) -> Bool {
  handle = lock.handle
  is_no_longer_than(body.position.x - handle.x, body.position.y - handle.y, 125 * centimeter)
    and is_no_faster_than(body, lock.speed_limit)
    and are_within(body.heading, lock.bearing_from(body), lock.facing_limit)
}

// Whatever a limit is, the reading is within it exactly when she is.
pub spec fn reads_truly(reading: Reading, body: Body, lock: Airlock) -> Bool {
  every limit: u8 {
    (reading.speed <= limit) == is_no_faster_than(body, limit)
      and (reading.degrees_off <= limit) == are_within(body.heading, lock.bearing_from(body), limit)
  }
}

fn squared(number: Int) -> i128 { i128(number) * i128(number) }

// Counting up finds the speed exactly, where a square root would round it.
fn speed_of(body: Body) -> Int {
  claim every limit: u8 { (result <= limit) == is_no_faster_than(body, limit) }

  momentum_squared = squared(body.momentum.x) + squared(body.momentum.y)
  var speed = 0
  while squared(speed * centimeter * body.mass) < momentum_squared {
    // Every speed that has been tried is less than hers.
    invariant speed >= 0 and every slower in 0..speed { not is_no_faster_than(body, slower) }

    speed += 1
  }

  speed
}

fn degrees_between(one: Heading, other: Heading) -> Int {
  claim every limit: u8 { (result <= limit) == are_within(one, other, limit) }

  apart = (one - other).abs()
  min(apart, full_turn - apart).ceil_div(degree)
}

pub fn Airlock.bearing_from(self, body: Body) -> Heading {
  heading(degrees_of(@handle.point() - body.center()))
}

pub fn Airlock.is_in_reach(self, body: Body) -> Bool {
  body.position.is_within(exact_reach, @handle)
}

pub fn Airlock.reading(self, body: Body) -> Reading {
  Reading { speed: speed_of(body), degrees_off: degrees_between(body.heading, @bearing_from(body)) }
}

pub fn Airlock.refusal(self, reading: Reading) -> Refusal? {
  match (reading.speed <= @speed_limit, reading.degrees_off <= @facing_limit) {
    (true, true) => none
    (false, true) => :too_fast
    (true, false) => :facing_away
    (false, false) => :too_fast_and_facing_away
  }
}

pub fn Airlock.accepts(self, body: Body) -> Bool {
  claim result == may_enter(body, self)

  @is_in_reach(body) and @refusal(@reading(body)) is none
}
