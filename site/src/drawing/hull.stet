// The station's parts. Each fills exactly the capsule that things bounce off.
import browser
import vectors { vec2 }
import ../rules/station { Part }
import ../rules/units { degrees_of }
import ./pen { Pen, box, disc, glow, line, placed }

pub fn draw_part(pen: Pen, part: Part) {
  axis = part.to - part.from
  (length, radius) = (axis.length(), part.radius)
  placed(pen, part.from, degrees_of(axis), () => {
    trace_capsule(pen, length, radius)
    pen.clip()
    match part.material {
      :module => draw_module(pen, length, radius)
      :panel => draw_panel(pen, length, radius)
      :truss => draw_truss(pen, length, radius)
      :tank => draw_tank(pen, length, radius)
    }

    trace_capsule(pen, length, radius)
    pen.stroke_style = if part.material is :panel | :tank { "#d9a64a" } else { "#a9b6cf" }
    pen.line_width = 0.1
    pen.stroke()
  })
}

fn trace_capsule(pen: Pen, length: F64, radius: F64) {
  pen.begin_path()
  pen.round_rect(-radius, -radius, length + 2.0 * radius, 2.0 * radius, radius)
}

fn shade_cylinder(pen: Pen, radius: F64, light: Str, middle: Str, dark: Str) {
  shading = pen.create_linear_gradient(0, -radius, 0, radius)
  shading.add_color_stop(0, middle)
  shading.add_color_stop(0.3, light)
  shading.add_color_stop(0.7, middle)
  shading.add_color_stop(1, dark)
  pen.fill_style = shading
  pen.fill()
}

fn draw_module(pen: Pen, length: F64, radius: F64) {
  shade_cylinder(pen, radius, "#dfe6f2", "#97a4bf", "#4a5677")
  for side in [-0.62, 0.62] {
    line(pen, [vec2(0.0, side * radius), vec2(length, side * radius)], 0.02, "#39446655")
  }

  sections = (length / 2.2).round().to_int_clamped(1, 20)
  width = length / F64(sections)
  for section in 0..=sections {
    seam = vec2(F64(section) * width, 0.0)
    is_end = section == 0 or section == sections
    box(pen, seam, vec2(0.16, 2.0 * radius), 0.0, if is_end { "#e0672fcc" } else { "#39446677" })
    if section < sections {
      for share in [0.36, 0.64] { draw_porthole(pen, seam.x + width * share) }
    }
  }
}

fn draw_porthole(pen: Pen, along: F64) {
  center = vec2(along, 0.0)
  disc(pen, center, 0.19, "#394466")
  disc(pen, center, 0.13, "#ffdf9b")
  glow(pen, center, 0.34, "#ffc857")
}

fn draw_panel(pen: Pen, length: F64, radius: F64) {
  pen.fill_style = "#0d1c4a"
  pen.fill()
  for column in -1..=(length / 0.4).ceil().to_int_clamped(0, 100) {
    for row in [-0.42, 0.42] {
      color = "hsl(222 72% {42.0 + 10.0 * (F64(column) * 0.5 + row).sin()}%)"
      box(pen, vec2(F64(column) * 0.4, row * radius), vec2(0.35, radius * 0.72), 0.02, color)
    }
  }
}

fn draw_truss(pen: Pen, length: F64, radius: F64) {
  pen.fill_style = "#1a2240"
  pen.fill()
  bay = 2.0 * radius
  for index in 0..=(length / bay).ceil().to_int_clamped(0, 100) {
    along = F64(index) * bay - radius
    rise = if index % 2 == 0 { radius } else { -radius }
    line(pen, [vec2(along, -rise), vec2(along, rise), vec2(along + bay, -rise)], 0.05, "#7f8daf")
  }
}

fn draw_tank(pen: Pen, length: F64, radius: F64) {
  shade_cylinder(pen, radius, "#f7dc92", "#c98f32", "#5e3a14")
  for along in [-0.45 * radius, length + 0.45 * radius] {
    box(pen, vec2(along, 0.0), vec2(0.1, 2.0 * radius), 0.0, "#4a2d1088")
  }

  glow(pen, vec2(-0.2 * radius, -0.4 * radius), 0.7 * radius, "#ffffff")
}
