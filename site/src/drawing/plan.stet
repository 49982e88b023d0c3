// What the player sees while aiming: the throw, and all that would come of it.
import browser
import vectors { vec2 }
import ../rules/aim { Aim }
import ../rules/body { Body }
import ../rules/forecast { Forecast, Track }
import ../rules/units { Point, ticks_per_second }
import ../words
import ./figure { Pose, draw_astronaut, draw_beam }
import ./pen { Pen, amber, blue, faded, green, ink, label, line, placed, red, ring, within_field }
import ./tools { shape_of }

const least_arrowhead_spacing = 0.45

fn color_of(forecast: Forecast) -> Literal {
  match forecast.outcome {
    none => blue
    some(:ended(:home)) => green
    else => red
  }
}

pub fn draw_forecast(pen: Pen, forecast: Forecast, facing_limit: Int) {
  color = color_of(forecast)
  draw_course(pen, forecast.course, color)
  last = forecast.course.last() else return
  ghost = Pose { center: last.center(), degrees: last.degrees() }
  faded(pen, 0.5, () => {
    draw_beam(pen, ghost, facing_limit, color)
    draw_astronaut(pen, ghost)
  })

  ring(pen, ghost.center, 0.78, 0.04, color)
  for track in forecast.tracks { draw_track(pen, track) }
}

// These are drawn after the astronaut, so that she can't hide them.
pub fn label_forecast(pen: Pen, forecast: Forecast) {
  for track in forecast.tracks {
    end = track.path.last() else continue
    match track.place {
      :bag => label(pen, within_field(end + vec2(0.0, 1.0)), "catch", shape_of(track.tool).color)
      :lost => label(pen, within_field(end), "lost", red)
      :flying(_) => continue
    }
  }

  last = forecast.course.last() else return
  above = within_field(last.center() + vec2(0.0, -1.1))
  label(pen, above, words.verdict(forecast.outcome), color_of(forecast))
}

// Arrowheads point the way that she'll be facing. There's one a second, unless they'd overlap.
fn draw_course(pen: Pen, course: [Body], color: Str) {
  line(pen, course.map(Body.center), 0.05, "{color}99")
  var marked = 0
  for tick in ticks_per_second..course.size by ticks_per_second {
    her = course[tick]
    if (her.center() - course[marked].center()).length() < least_arrowhead_spacing { continue }
    marked = tick
    placed(pen, her.center(), her.degrees(), () => {
      line(pen, [vec2(-0.08, -0.11), vec2(0.1, 0.0), vec2(-0.08, 0.11)], 0.06, color)
    })
  }
}

fn draw_track(pen: Pen, track: Track) {
  end = track.path.last() else return
  color = shape_of(track.tool).color
  faded(pen, 0.75, () => {
    pen.set_line_dash([0.01, 0.16])
    line(pen, track.path, 0.06, color)
  })

  if track.place is :bag { ring(pen, end, 0.2, 0.05, color) }
}

// The arrow lies along the line of the throw, so it shows how far off center that is.
pub fn draw_arrow(pen: Pen, center: Point, aim: Aim) {
  placed(pen, center, F64(aim.direction), () => {
    side = F64(aim.offset) / 100.0
    tip = vec2(aim.arrow_length(), side)
    for (width, color) in [(0.17, ink), (0.1, amber)] {
      line(pen, [vec2(0.75, side), tip], width, color)
      line(pen, [tip + vec2(-0.25, -0.2), tip, tip + vec2(-0.25, 0.2)], width, color)
    }
  })
}
