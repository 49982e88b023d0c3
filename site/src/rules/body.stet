// Things that slide and spin, and how they come apart and join without losing any motion.
import ./units { Exact, Heading, Point, from_millionths, full_turn, ticks_per_second }

// The spin that turns one kilogram by a millionth of a degree each second. Every body turns as if
// its mass lay 0.8 m from its center, which is slow enough for a player to steer.
pub const inertia_per_kilogram = 11_170

pub type Kilograms = Int where it >= 1

pub data Body {
  mass: Kilograms,
  position: Exact = Exact {},
  momentum: Exact = Exact {},
  heading: Heading = 0,
  // Angular momentum about the body's own center, clockwise.
  spin: Int = 0,
}

// Angular momentum about the origin: the body's own spin, and that of its path round the origin.
pub spec fn angular_momentum(body: Body) -> Int {
  body.spin + body.position.x * body.momentum.y - body.position.y * body.momentum.x
}

// Between them, two parts have exactly the mass, momentum and angular momentum of the whole. Their
// common center is the whole's, to the millionth, and `one` faces the same way as the whole.
pub spec fn add_up_to(one: Body, other: Body, whole: Body) -> Bool {
  (x, y) = (whole.position.x, whole.position.y)
  one.mass + other.mass == whole.mass
    and one.momentum.x + other.momentum.x == whole.momentum.x
    and one.momentum.y + other.momentum.y == whole.momentum.y
    and angular_momentum(one) + angular_momentum(other) == angular_momentum(whole)
    and (one.mass * (one.position.x - x) + other.mass * (other.position.x - x)).abs() < whole.mass
    and (one.mass * (one.position.y - y) + other.mass * (other.position.y - y)).abs() < whole.mass
    and one.heading == whole.heading
}

pub fn Body.center(self) -> Point { @position.point() }
pub fn Body.velocity(self) -> Point { @momentum.point() / F64(@mass) }
pub fn Body.degrees(self) -> F64 { from_millionths(@heading) }

// In millionths of a degree each second, clockwise.
pub fn Body.turn_rate(self) -> Int { @spin / (@mass * inertia_per_kilogram) }

// It has slid and turned for one tick, with nothing in its way.
pub spec fn has_drifted(now: Body, before: Body) -> Bool {
  now.mass == before.mass
    and now.momentum == before.momentum
    and now.spin == before.spin
    and (now.position.x, now.position.y) == next_position(before)
    and now.heading == next_heading(before)
}

pub spec fn next_position(body: Body) -> (Int, Int) {
  (
    body.position.x + body.momentum.x / (body.mass * ticks_per_second),
    body.position.y + body.momentum.y / (body.mass * ticks_per_second),
  )
}

pub spec fn next_heading(body: Body) -> Int {
  turn = body.spin / (body.mass * inertia_per_kilogram) / ticks_per_second
  (body.heading + turn).floor_mod(full_turn)
}

// Moves on by one tick.
pub fn Body.drift(edit self) {
  claim has_drifted(self, old self)

  @position = @position.plus(@momentum.share(1, @mass * ticks_per_second))
  @heading = (@heading + @turn_rate() / ticks_per_second).floor_mod(full_turn)
}

// Lets go of a part at `hand`, which is measured from the center, and pushes it by `impulse`.
pub fn Body.release(edit self, mass: Kilograms, hand: Exact, impulse: Exact) -> Body {
  require mass < @mass
  claim result.mass == mass
  claim add_up_to(self, result, old self)

  part = Body {
    mass,
    position: @position.plus(hand),
    momentum: @momentum.share(mass, @mass).plus(impulse),
    heading: @heading,
    spin: @spin * mass / @mass,
  }

  // Holding the part out moves the rest back, so that their common center stays where it was.
  shift = hand.share(-mass, @mass - mass)
  @mass -= mass
  @position = @position.plus(shift)
  @momentum = @momentum.minus(part.momentum)
  @spin -= part.spin + hand.cross(part.momentum) + shift.cross(@momentum)
  part
}

// Takes hold of `part`. The two go on as one body, from their common center.
pub fn Body.absorb(edit self, part: Body) {
  claim add_up_to(old self, part, self)

  gap = part.position.minus(@position)
  shift = gap.share(part.mass, @mass + part.mass)
  @spin += part.spin + gap.minus(shift).cross(part.momentum) - shift.cross(@momentum)
  @mass += part.mass
  @position = @position.plus(shift)
  @momentum = @momentum.plus(part.momentum)
}
