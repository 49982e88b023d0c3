// The airlock, with its handle and the sign that marks its limits.
import browser
import vectors { vec2 }
import ../rules/airlock { Airlock, handle_reach }
import ../rules/units { Point, toward }
import ../words
import ./pen { Pen, amber, box, disc, faded, glow, green, ink, label, line, placed, ring }

// The middle of the door that she goes in by.
pub fn doorway(lock: Airlock) -> Point { lock.handle.point() - toward(lock.outward) * 0.95 }

// The ring in which she can take the handle. The hull is drawn over half of it.
pub fn draw_reach(pen: Pen, lock: Airlock) {
  claim ring.calls.size == 1
  claim before ring(_, center, radius, _, _) {
    identical(center, lock.handle.point()) and radius == handle_reach
  }

  glow(pen, lock.handle.point(), 1.6 * handle_reach, green)
  faded(pen, 0.9, () => {
    pen.set_line_dash([0.12, 0.14])
    ring(pen, lock.handle.point(), handle_reach, 0.04, green)
  })
}

// `opening` goes from 0, which is shut, to 1.
pub fn draw_hatch(pen: Pen, lock: Airlock, opening: F64) {
  placed(pen, lock.handle.point(), lock.outward, () => {
    door = vec2(-0.95, 0.0)
    box(pen, vec2(-0.9, 0.0), vec2(1.8, 1.9), 0.16, "#273050")
    for stripe in -4..=4 {
      color = if stripe % 2 == 0 { amber } else { ink }
      box(pen, vec2(-0.08, F64(stripe) * 0.18), vec2(0.14, 0.18), 0.0, color)
    }

    disc(pen, door, 0.68, "#c3cde0")
    ring(pen, door, 0.7, 0.07, green)
    for bolt in 0..8 {
      disc(pen, door + toward(F64(bolt) * 45.0) * 0.53, 0.04, "#66739a")
    }

    disc(pen, door, 0.28 + 0.4 * opening, "#394466")
    disc(pen, door, 0.22 + 0.44 * opening, "#ffdf9b")
    glow(pen, door, 0.6 + 2.0 * opening, amber)

    handle = [vec2(0.0, -0.26), vec2(0.18, -0.2), vec2(0.18, 0.2), vec2(0.0, 0.26)]
    line(pen, handle, 0.17, ink)
    line(pen, handle, 0.1, amber)
  })
}

// The sign hangs on the hull, above the hatch or to its right.
pub fn sign_center(lock: Airlock) -> Point {
  is_on_a_side = toward(lock.outward).x.abs() > 0.5
  doorway(lock) + if is_on_a_side { vec2(0.0, -1.65) } else { vec2(1.9, 0.0) }
}

pub fn draw_limits(pen: Pen, lock: Airlock) {
  // It says just these three things, so the limits that it marks are the airlock's own.
  claim label.calls.size == 3
  claim before label(_, _, text, _, _) {
    text == match label.calls.size {
      0 => "LIMITS"
      1 => words.speed(lock.speed_limit)
      else => "±{lock.facing_limit}°"
    }
  }

  center = sign_center(lock)
  box(pen, center, vec2(1.66, 1.2), 0.12, ink)
  label(pen, center + vec2(0.0, -0.34), "LIMITS", "#a9b6cf")
  label(pen, center + vec2(0.0, 0.02), words.speed(lock.speed_limit), green)
  label(pen, center + vec2(0.0, 0.36), "±{lock.facing_limit}°", green)
}
