import vectors { vec2 }
import ./units { exact, toward }

const lock = Airlock {
  handle: exact(vec2(10.0, 5.0)),
  outward: 180.0,
  speed_limit: 50,
  facing_limit: 20,
}

// She's a meter to the left of the handle, facing it, at exactly the speed limit.
const arriving = Body {
  mass: 60,
  position: exact(vec2(9.0, 5.0)),
  momentum: exact(vec2(24.0, 18.0)),
}

test "she's let in at exactly the limits" {
  expect lock.accepts(Body { ..arriving, heading: heading(each(-20.0, 0.0, 20.0)) })
}

test "the least bit too fast is refused, and reads as too fast" {
  her = Body { ..arriving, momentum: arriving.momentum.plus(Exact { x: 1 }) }
  expect not lock.accepts(her)
  expect lock.reading(her) == Reading { speed: 51, degrees_off: 0 }
  expect lock.refusal(lock.reading(her)) == :too_fast
}

test "the least bit too far round is refused, on either side" {
  her = Body { ..arriving, heading: heading(each(-20.000001, 20.000001)) }
  expect not lock.accepts(her)
  expect lock.reading(her) == Reading { speed: 50, degrees_off: 21 }
  expect lock.refusal(lock.reading(her)) == :facing_away
}

expect lock.refusal(Reading { speed: 51, degrees_off: 21 }) == :too_fast_and_facing_away

test "she has to be within reach of the handle" {
  expect lock.accepts(Body { ..arriving, position: exact(vec2(8.75, 5.0)) })
  expect not lock.accepts(Body { ..arriving, position: exact(vec2(8.74, 5.0)) })
}

test "from any side, she has to face the handle and not have her back to it" (degrees: u16) {
  facing = F64(degrees)
  position = exact(lock.handle.point() - toward(facing))
  expect lock.accepts(Body { mass: 60, position, heading: heading(facing) })
  expect not lock.accepts(Body {
    mass: 60,
    position,
    heading: heading(facing + each(-21.0, 21.0, 180.0)),
  })
}

test "the gauge can read any speed that throwing and catching could build up" {
  expect lock.reading(Body { ..arriving, momentum: exact(vec2(36000.0, 48000.0)) }).speed == 100_000
}
