import ./units { toward }

const wall = Part(:truss, (10.0, 2.0), (10.0, 10.0), 0.25)

fn moving(from: Point, velocity: Point) -> Body {
  Body { mass: 4, position: exact(from), momentum: exact(velocity * 4.0) }
}

test "a body leaves a wall at the angle that it came in at" {
  var body = moving(vec2(9.6, 5.0), vec2(3.0, 1.0))
  expect bounce(edit body, 0.25, [wall]) == vec2(9.75, 5.0)
  expect body.velocity() == vec2(-3.0, 1.0)
  expect body.center() == vec2(9.5, 5.0)
}

test "a body that's already leaving isn't bounced back in, or moved" {
  var body = moving(vec2(9.6, 5.0), vec2(-3.0, 1.0))
  expect bounce(edit body, 0.25, [wall]) is none
  expect body.velocity() == vec2(-3.0, 1.0)
  expect body.center() == vec2(9.6, 5.0)
}

test "a body that's leaving from deep in a wall is put back on it, and goes on its way" {
  var body = moving(vec2(9.63, 5.0), vec2(-3.0, 1.0))
  expect bounce(edit body, 0.25, [wall]) == vec2(9.75, 5.0)
  expect body.velocity() == vec2(-3.0, 1.0)
  expect body.center() == vec2(9.5, 5.0)
}

test "a body passes beyond the end of a wall" {
  var body = moving(vec2(9.9, 10.6), vec2(3.0, 0.0))
  expect bounce(edit body, 0.25, [wall]) is none
}

test "a round tank turns a glancing body aside" {
  var body = moving(vec2(4.2, 4.2), vec2(2.0, 0.0))
  _ = bounce(edit body, 0.25, [Part(:tank, (5.0, 5.0), (5.0, 5.0), 1.0)])
  expect body.velocity() == vec2(0.0, -2.0)
}

test "a wall at any angle turns back just the part of the motion that's into it" (
  degrees: u16,
  into: Speed,
  along: i8,
) {
  (center, outward) = (vec2(9.0, 6.0), toward(F64(degrees)))
  axis = outward.perpendicular()
  slanted = Part { material: :panel, from: center - axis, to: center + axis, radius: 0.25 }
  var body = moving(center + outward * 0.4, axis * F64(along) - outward * F64(into))
  expect bounce(edit body, 0.25, [slanted]) is not none
  expect (body.velocity() - (axis * F64(along) + outward * F64(into))).length() < 0.001
}

type Slant = Int where -60 <= it <= 60
type Speed = Int where 2 <= it <= 120

test "nothing passes through a thin wall, or loses speed on it" (slant: Slant, speed: Speed) {
  var body = moving(vec2(8.0, 6.0), toward(F64(slant)) * F64(speed))
  for _ in 0..240 {
    start = body.position
    body.drift()
    _ = bounce_on_way(edit body, start, 0.2, [wall])
    expect body.center().x <= 9.55
  }

  expect body.velocity().x < 0.0
  expect (body.velocity().length() - F64(speed)).abs() < 0.0001
}

test "a thing is beyond the edge only once it's more than 0.8 m past it" {
  expect not is_beyond_edge(exact(each(vec2(-0.8, -0.8), vec2(18.8, 12.8))))
  outside = each(vec2(-0.801, 6.0), vec2(18.801, 6.0), vec2(9.0, -0.801), vec2(9.0, 12.801))
  expect is_beyond_edge(exact(outside))
}
