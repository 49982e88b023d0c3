import vectors { vec2 }
import ./units { degree, exact }

fn at(x: F64, y: F64) -> Exact { exact(vec2(x, y)) }

test "a push through the center slides the body the other way, and doesn't turn it" {
  var body = Body { mass: 64 }
  part = body.release(4, at(0.3, 0.0), at(30.0, 0.0))
  expect part.velocity() == vec2(7.5, 0.0)
  expect body.velocity() == vec2(-0.5, 0.0)
  expect body.spin == 0
}

test "a push off center turns the body" {
  var body = Body { mass: 64 }
  _ = body.release(4, at(0.0, 0.3), at(30.0, 0.0))

  // The centers are 0.32 m apart, so 30 × 0.32 / (60 × 0.8²) is 0.25 radians a second.
  expect from_millionths(body.turn_rate()).to_fixed(1) == "14.3"
}

test "how fast a body was sliding makes no difference to how a push turns it" (x: i8, y: i8) {
  var body = Body { mass: 64, momentum: at(F64(x), F64(y)) }
  _ = body.release(4, at(0.0, 0.3), at(30.0, 0.0))
  expect from_millionths(body.turn_rate()).to_fixed(1) == "14.3"
}

test "a push through the center leaves a spinning body turning as fast as before" {
  var body = Body { mass: 64, spin: 64 * inertia_per_kilogram * 20 * degree }
  part = body.release(4, at(0.3, 0.0), at(30.0, 0.0))
  expect body.turn_rate() == 20 * degree and part.turn_rate() == 20 * degree
}

test "a catch off center pushes the body and turns it" {
  var body = Body { mass: 60 }
  body.absorb(Body { mass: 4, position: at(0.0, -0.8), momentum: at(32.0, 0.0) })
  expect body.velocity() == vec2(0.5, 0.0)
  expect body.position == at(0.0, -0.05)

  // 32 × 0.75 / (64 × 0.8²) is 0.586 radians a second.
  expect from_millionths(body.turn_rate()).to_fixed(1) == "33.6"
}

test "a second's drift covers a second's distance and turn" {
  var body = Body {
    mass: 60,
    momentum: at(72.0, -36.0),
    spin: 60 * inertia_per_kilogram * -30 * degree,
  }

  for _ in 0..ticks_per_second { body.drift() }
  expect body.position == at(1.2, -0.6)
  expect body.heading == 330 * degree
}
