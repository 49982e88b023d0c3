// Shorthand for drawing on a canvas. Every length is in meters.
import browser
import math { tau }
import vectors { vec2 }
import ../rules/station { field_height, field_width }
import ../rules/units { Point }

pub type Pen = CanvasRenderingContext2D

// The canvases have a fixed size, and the style sheet fits them to the window.
pub const pixels_per_meter = 100.0

pub const ink = "#10162b"
pub const white = "#f4f7fc"
pub const green = "#5ee6a0"
pub const red = "#ff7d78"
pub const amber = "#ffc857"
pub const blue = "#7fd4ff"

// Wipes the canvas, and scales the pen to meters.
pub fn start_picture(pen: Pen) {
  pen.reset()
  pen.scale(pixels_per_meter, pixels_per_meter)
  pen.line_cap = :round
  pen.line_join = :round
}

// Draws with the origin moved to `origin` and turned. The pen's settings are put back afterward.
pub fn placed(pen: Pen, origin: Point, degrees: F64, draw: fn()) {
  pen.save()
  pen.translate(origin.x, origin.y)
  pen.rotate(degrees.to_radians())
  draw()
  pen.restore()
}

pub fn faded(pen: Pen, opacity: F64, draw: fn()) {
  pen.save()
  pen.global_alpha = opacity.clamp(0.0, 1.0)
  draw()
  pen.restore()
}

pub fn disc(pen: Pen, center: Point, radius: F64, color: Str) {
  pen.fill_style = color
  pen.begin_path()
  pen.arc(center.x, center.y, radius, 0, tau)
  pen.fill()
}

pub fn ring(pen: Pen, center: Point, radius: F64, width: F64, color: Str) {
  pen.stroke_style = color
  pen.line_width = width
  pen.begin_path()
  pen.arc(center.x, center.y, radius, 0, tau)
  pen.stroke()
}

pub fn line(pen: Pen, points: [Point], width: F64, color: Str) {
  pen.stroke_style = color
  pen.line_width = width
  pen.begin_path()
  for point in points { pen.line_to(point.x, point.y) }
  pen.stroke()
}

pub fn box(pen: Pen, center: Point, size: Point, corner: F64, color: Str) {
  pen.fill_style = color
  pen.begin_path()
  pen.round_rect(center.x - size.x / 2.0, center.y - size.y / 2.0, size.x, size.y, corner)
  pen.fill()
}

// A light that fades toward its edge. `color` has to be six hex digits, since opacities are added.
pub fn glow(pen: Pen, center: Point, radius: F64, color: Str) {
  light = pen.create_radial_gradient(center.x, center.y, 0, center.x, center.y, radius)
  light.add_color_stop(0, "{color}66")
  light.add_color_stop(1, "{color}00")
  pen.fill_style = light
  pen.fill_rect(center.x - radius, center.y - radius, 2.0 * radius, 2.0 * radius)
}

// Moves a label far enough in from the edges to be read.
pub fn within_field(point: Point) -> Point {
  vec2(point.x.clamp(1.2, field_width - 1.2), point.y.clamp(0.35, field_height - 0.35))
}

// Browsers set very small type badly, so a label's is measured in the canvas's pixels.
const usual_type = 29.0
const outline_share = 0.31

// Type that's at least 12 pixels on the screen, in any picture that's 280 or more wide.
pub fn legible_type(pen: Pen) -> F64 {
  shown_width = max(F64(pen.canvas.client_width), 280.0)
  max(usual_type, 12.0 * field_width * pixels_per_meter / shown_width)
}

fn font(type_size: F64) -> Text { "600 {type_size}px system-ui, sans-serif" }

// The room that a label takes, with its outline.
pub fn label_size(pen: Pen, text: Str, type_size: F64) -> Point {
  pen.font = font(type_size)
  outline = type_size * outline_share
  vec2(pen.measure_text(text).width + outline, type_size + outline) * (1.0 / pixels_per_meter)
}

pub fn label(pen: Pen, center: Point, text: Str, color: Str, type_size: F64 = usual_type) {
  placed(pen, center, 0.0, () => {
    pen.scale(1.0 / pixels_per_meter, 1.0 / pixels_per_meter)
    pen.font = font(type_size)
    pen.text_align = :center
    pen.text_baseline = :middle
    pen.stroke_style = ink
    pen.line_width = type_size * outline_share
    pen.stroke_text(text, 0, 0)
    pen.fill_style = color
    pen.fill_text(text, 0, 0)
  })
}
