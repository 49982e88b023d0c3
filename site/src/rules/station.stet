// The parts of the station, and how things bounce off them.
import vectors { vec2 }
import ./body { Body, has_drifted, next_heading }
import ./units { Exact, Point, are_as_long, centimeter, exact, to_millionths }

// The patch of space that the player sees, in meters.
pub const field_width = 18.0
pub const field_height = 12.0

// Whatever strays this far beyond the field's edge is gone for good.
const margin = 80 * centimeter
const far_corner = exact(vec2(field_width, field_height))

// Rounding can leave a body that has bounced up to this many meters into the hull.
const least_overlap = 0.000002

// A throw beside the hull shifts her up to 0.1 m into it, which isn't a bounce if she's leaving.
// Anything that's deeper than this many meters is put back, so that such shifts can't add up.
const deepest_overlap = 0.12

// How far a body moves between two looks for a bounce. It's less than any body's radius.
const longest_stride = 15 * centimeter

pub type Material = module | panel | truss | tank

// Every part is a capsule: all the points within `radius` of the line between two ends.
pub data Part { material: Material, from: Point, to: Point, radius: F64 }

pub fn Part.new(material: Material, from: (F64, F64), to: (F64, F64), radius: F64) -> Part {
  Part { material, from: vec2(from.0, from.1), to: vec2(to.0, to.1), radius }
}

pub fn Part.nearest_on_axis(self, point: Point) -> Point {
  axis = @to - @from
  if axis.length_squared() == 0.0 { return @from }
  @from + axis * ((point - @from).dot(axis) / axis.length_squared()).clamp(0.0, 1.0)
}

// Bounces a round body off this part, and returns where they touched, if they did. A bounce takes
// away no speed and no spin, so the station can't be used as a brake.
fn Part.deflect(self, edit body: Body, radius: F64) -> Point? {
  claim body.mass == old body.mass and body.spin == old body.spin
  claim body.heading == old body.heading
  claim are_as_long(body.momentum, old body.momentum, 2)
  claim if result is none { body == old body }

  nearest = @nearest_on_axis(body.center())
  gap = body.center() - nearest
  overlap = @radius + radius - gap.length()
  if overlap < least_overlap { return none }

  outward = try gap.normalize()
  is_closing = body.momentum.dot(exact(outward)) < 0
  if not is_closing and overlap <= deepest_overlap { return none }

  body.position = exact(nearest + outward * (@radius + radius))
  if is_closing { body.momentum = body.momentum.reflected(exact(outward)) }
  nearest + outward * @radius
}

// Bounces a round body off every part that it has run into, and returns the last place it touched.
fn bounce(edit body: Body, radius: F64, parts: [Part]) -> Point? {
  claim body.mass == old body.mass and body.spin == old body.spin
  claim body.heading == old body.heading
  claim are_as_long(body.momentum, old body.momentum, 2 * parts.size)
  claim if result is none { body == old body } else { parts.size > 0 }

  var touched: Point? = none
  for done, part in parts {
    invariant are_as_long(body.momentum, old body.momentum, 2 * done)

    if part.deflect(edit body, radius) is some(point) { touched = point }
  }

  touched
}

// Bounces a body that has just drifted here from `start`, at the first place on its way that it ran
// into the station. A fast one could be through a part and out again by now.
pub fn bounce_on_way(edit body: Body, start: Exact, radius: F64, parts: [Part]) -> Point? {
  claim body.mass == old body.mass and body.spin == old body.spin
  claim body.heading == old body.heading
  claim are_as_long(body.momentum, old body.momentum, 2 * parts.size)
  claim if result is none { body == old body } else { parts.size > 0 }

  way = body.position.minus(start)
  strides = max(1, to_millionths(way.point().length()).ceil_div(longest_stride))

  // It looks at the start too, since a tool can leave her hand already in the hull.
  for stride in 0..=strides {
    var passing = Body { ..body, position: start.plus(way.share(stride, strides)) }
    touched = bounce(edit passing, radius, parts) else continue
    body = passing
    return touched
  }

  none
}

// It has moved for one tick. If it met the station, then it has a new direction, but the same spin
// and, apart from rounding, the same speed.
pub spec fn has_moved(now: Body, before: Body, parts: [Part], has_bounced: Bool) -> Bool {
  if not has_bounced { return has_drifted(now, before) }
  parts.size > 0
    and now.mass == before.mass
    and now.spin == before.spin
    and now.heading == next_heading(before)
    and are_as_long(now.momentum, before.momentum, 2 * parts.size)
}

// It's more than 0.8 m outside the picture, which is 18 m by 12 m.
pub spec fn is_out_of_bounds(x: Int, y: Int) -> Bool {
  x < -800_000 or x > 18_800_000 or y < -800_000 or y > 12_800_000
}

pub fn is_beyond_edge(point: Exact) -> Bool {
  claim result == is_out_of_bounds(point.x, point.y)

  not (-margin <= point.x <= far_corner.x + margin and -margin <= point.y <= far_corner.y + margin)
}
