// Ripples, sparks and the astronaut's trail.
import vectors { vec2 }
import ../rules/traces { Flash, flash_seconds, longest_trail }
import ../rules/units { Point, toward }
import ../words
import ./pen { Pen, amber, blue, disc, faded, green, label, line, red, ring, white, within_field }
import ./tools { shape_of }

pub fn draw_trail(pen: Pen, trail: [Point]) {
  for index, point in trail {
    age = F64(trail.size - index) / F64(longest_trail)
    faded(pen, 0.55 * (1.0 - age), () => disc(pen, point, 0.035, blue))
  }
}

pub fn draw_flashes(pen: Pen, flashes: [Flash]) {
  for flash in flashes {
    age = flash.seconds / flash_seconds
    match flash.event {
      :thrown(_) => ripple(pen, flash.center, 1.6, white, 3.0 * age)
      :tool_bounced(_, point) => sparks(pen, point, 3.0 * age)
      :bumped(point) => ripple(pen, point, 1.0, white, 3.0 * age)
      :caught(tool) => {
        ripple(pen, flash.center, 2.0, shape_of(tool).color, 2.0 * age)
        caption(pen, flash.center, "caught!", shape_of(tool).color, age)
      }
      :refused(..) => {
        ripple(pen, flash.center, 2.0, red, 2.0 * age)
        caption(pen, flash.center, words.verdict(flash.event), red, age)
      }
      :ended(:home) => for size in [3.0, 5.0, 7.0] { ripple(pen, flash.center, size, green, age) }
      :skipped(_) | :lost(_) | :ended(_) => continue
    }
  }
}

// In each of these, `age` goes from 0 when it appears to 1 when it has gone.
fn ripple(pen: Pen, center: Point, size: F64, color: Str, age: F64) {
  faded(pen, 0.8 * (1.0 - age), () => ring(pen, center, size * age.sqrt(), 0.06, color))
}

fn sparks(pen: Pen, center: Point, age: F64) {
  for spark in 0..9 {
    ray = toward(F64(spark) * 40.0) * age.sqrt()
    faded(pen, 1.0 - age, () => line(pen, [center + ray * 0.5, center + ray * 0.8], 0.05, amber))
  }
}

fn caption(pen: Pen, center: Point, text: Str, color: Str, age: F64) {
  above = within_field(center + vec2(0.0, -1.1 - 0.5 * age))
  faded(pen, 3.0 * (1.0 - age), () => label(pen, above, text, color))
}
