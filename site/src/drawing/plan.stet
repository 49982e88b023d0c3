// What the player sees while aiming: the throw, and all that would come of it.
import browser
import vectors { vec2 }
import ../rules/aim { Aim }
import ../rules/body { Body }
import ../rules/forecast { Forecast, Track }
import ../rules/station { field_height, field_width }
import ../rules/units { Point, ticks_per_second }
import ../words
import ./figure { Pose, draw_astronaut, draw_beam }
import ./layout { Disc, Layout }
import ./pen {
  Pen, amber, blue, faded, green, ink, label, label_size, legible_type, line, placed, red, ring,
}
import ./tools { shape_of }

const least_arrowhead_spacing = 0.45
const ghost_ring = 0.78
const catch_ring = 0.2
const arrow_start = 0.75

fn color_of(forecast: Forecast) -> Literal {
  match forecast.outcome {
    none => blue
    some(:ended(:home)) => green
    else => red
  }
}

pub fn draw_forecast(pen: Pen, forecast: Forecast, facing_limit: Int) {
  color = color_of(forecast)
  draw_course(pen, forecast.course, color)
  last = forecast.course.last() else return
  ghost = Pose { center: last.center(), degrees: last.degrees() }
  faded(pen, 0.5, () => {
    draw_beam(pen, ghost, facing_limit, color)
    draw_astronaut(pen, ghost)
  })

  ring(pen, ghost.center, ghost_ring, 0.04, color)
  for track in forecast.tracks { draw_track(pen, track) }
}

data Label { named: Disc, text: Text, color: Literal }

// These are drawn after the tracks, so that none hides them. `layout` has what they mustn't hide.
pub fn label_forecast(pen: Pen, forecast: Forecast, take layout: Layout) {
  labels = labels_of(forecast)
  layout.landmarks.extend(labels.map(wanted => wanted.named))
  type_size = legible_type(pen)
  for wanted in labels {
    center = layout.place(wanted.named, label_size(pen, wanted.text, type_size)) else continue
    label(pen, center, wanted.text, wanted.color, type_size: type_size)
  }
}

// The small things come first, since they have the fewest places beside them.
fn labels_of(forecast: Forecast) -> List<Label> {
  var labels = List<Label>()
  for track in forecast.tracks {
    end = track.path.last() else continue
    labels.push(match track.place {
      :bag => Label {
        named: Disc { center: end, radius: catch_ring + 0.03 },
        text: "catch",
        color: shape_of(track.tool).color,
      }
      :lost => Label { named: way_out(track.path, end), text: "lost", color: red }
      :flying(_) => continue
    })
  }

  end = forecast.course.last()?.center() else return labels
  named = if forecast.outcome == :ended(:drifted_away) {
    way_out(forecast.course.map(Body.center), end)
  } else {
    Disc { center: end, radius: ghost_ring + 0.02 }
  }

  labels.push(Label { named, text: words.verdict(forecast.outcome), color: color_of(forecast) })
  labels
}

// Where a path leaves the picture, which at a slant is a long way from its end.
fn way_out(path: [Point], end: Point) -> Disc {
  last_seen =
    path.last_where(point => 0.0 <= point.x <= field_width and 0.0 <= point.y <= field_height)
  Disc { center: last_seen else end, radius: 0.1 }
}

// Arrowheads point the way that she'll be facing. There's one a second, unless they'd overlap.
fn draw_course(pen: Pen, course: [Body], color: Str) {
  line(pen, course.map(Body.center), 0.05, "{color}99")
  var marked = 0
  for tick in ticks_per_second..course.size by ticks_per_second {
    her = course[tick]
    if (her.center() - course[marked].center()).length() < least_arrowhead_spacing { continue }
    marked = tick
    placed(pen, her.center(), her.degrees(), () => {
      line(pen, [vec2(-0.08, -0.11), vec2(0.1, 0.0), vec2(-0.08, 0.11)], 0.06, color)
    })
  }
}

fn draw_track(pen: Pen, track: Track) {
  end = track.path.last() else return
  color = shape_of(track.tool).color
  faded(pen, 0.75, () => {
    pen.set_line_dash([0.01, 0.16])
    line(pen, track.path, 0.06, color)
  })

  if track.place is :bag { ring(pen, end, catch_ring, 0.05, color) }
}

// The arrow lies along the line of the throw, so it shows how far off center that is.
pub fn draw_arrow(pen: Pen, center: Point, aim: Aim) {
  placed(pen, center, F64(aim.direction), () => {
    side = F64(aim.offset) / 100.0
    tip = vec2(aim.arrow_length(), side)
    for (width, color) in [(0.17, ink), (0.1, amber)] {
      line(pen, [vec2(arrow_start, side), tip], width, color)
      line(pen, [tip + vec2(-0.25, -0.2), tip, tip + vec2(-0.25, 0.2)], width, color)
    }
  })
}

// Discs that cover the arrow: a row along its shaft, and one for its head.
pub fn arrow_discs(center: Point, aim: Aim) -> List<Disc> {
  base = center + aim.forward().perpendicular() * (F64(aim.offset) / 100.0)
  var discs: List<Disc> = [
    Disc { center: base + aim.forward() * (aim.arrow_length() - 0.2), radius: 0.3 },
  ]
  var along = arrow_start
  while along < aim.arrow_length() {
    discs.push(Disc { center: base + aim.forward() * along, radius: 0.12 })
    along += 0.15
  }

  discs
}
