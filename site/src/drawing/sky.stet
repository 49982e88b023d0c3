// The stars and the Earth, which are only a backdrop.
import browser
import math { tau }
import random
import vectors { vec2 }
import ../rules/station { field_height, field_width }
import ../rules/units { Point, toward }
import ./pen { Pen, disc, faded, glow, placed }

const earth_radius = 20.0

// Each seed gives another view.
pub fn draw_sky(pen: Pen, seed: Int) {
  pen.fill_style = "#060917"
  pen.fill_rect(0, 0, field_width, field_height)

  var dice = random.new(seed)
  for color in ["#35246e", "#12406b", "#3d1a52"] {
    glow(pen, vec2(dice.float() * field_width, dice.float() * 8.0), 8.0, color)
  }

  for _ in 0..420 {
    star = vec2(dice.float() * field_width, dice.float() * field_height)
    brightness = dice.float().powi(4)
    if brightness > 0.8 { glow(pen, star, 0.14, "#bcd4ff") }
    faded(pen, 0.3 + 0.6 * brightness, () => disc(pen, star, 0.012 + 0.016 * brightness, "#e6eeff"))
  }

  draw_earth(pen, vec2(1.0 + dice.float() * 16.0, 9.9 + earth_radius), seed)
}

fn draw_earth(pen: Pen, center: Point, seed: Int) {
  placed(pen, center, 0.0, () => {
    fill_band(pen, earth_radius, "#4aa8ff77", earth_radius + 0.7, "#2a5bd700")
    pen.begin_path()
    pen.arc(0, 0, earth_radius, 0, tau)
    pen.clip()
    disc(pen, Point.zero(), earth_radius, "#11407e")
    draw_patches(pen, seed, 70, 0.7, "#3f8f62")
    draw_patches(pen, seed + 100, 260, 0.2, "#e6f0ff")
    fill_band(pen, earth_radius - 2.8, "#060917dd", earth_radius, "#06091700")
    fill_band(pen, earth_radius - 0.4, "#7fd4ff00", earth_radius, "#7fd4ffaa")
  })
}

// Land or clouds, which look flattened this close to the horizon.
fn draw_patches(pen: Pen, seed: Int, count: Int, size: F64, color: Str) {
  var dice = random.new(seed)
  for _ in 0..count {
    degrees = -120.0 + dice.float() * 60.0
    center = toward(degrees) * (earth_radius - dice.float() * 2.4)
    radius = size * (0.3 + dice.float())
    placed(pen, center, degrees, () => {
      pen.scale(0.6, 3.5)
      glow(pen, Point.zero(), radius, color)
    })
  }
}

// Fills a disc whose color changes between two distances from the origin.
fn fill_band(pen: Pen, inner: F64, inner_color: Str, outer: F64, outer_color: Str) {
  band = pen.create_radial_gradient(0, 0, inner, 0, 0, outer)
  band.add_color_stop(0, inner_color)
  band.add_color_stop(1, outer_color)
  pen.fill_style = band
  pen.begin_path()
  pen.arc(0, 0, outer, 0, tau)
  pen.fill()
}
