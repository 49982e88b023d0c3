// The whole picture, in two layers: the scenery, which is painted once, and all that moves.
import ../rules/aim { Tool }
import ../rules/body { Body }
import ../rules/forecast { Forecast }
import ../rules/game { Setup }
import ../rules/session { Session }
import ../rules/units { toward }
import ./figure { Pose, draw_astronaut, draw_beam }
import ./hatch { draw_hatch, draw_limits, draw_reach }
import ./hull { draw_part }
import ./pen { Pen, glow, green, line, start_picture, white }
import ./plan { draw_arrow, draw_forecast }
import ./sky { draw_sky }
import ./tools { draw_tool, shape_of }

pub fn draw_scenery(pen: Pen, setup: Setup, seed: Int) {
  start_picture(pen)
  draw_sky(pen, seed)
  draw_reach(pen, setup.airlock)
  for part in setup.parts { draw_part(pen, part) }
  draw_limits(pen, setup.airlock)
}

pub fn draw_action(pen: Pen, session: Session, forecast: Forecast?) {
  start_picture(pen)
  draw_hatch(pen, session.game.setup.airlock, 0.0)
  if forecast is some(foreseen) {
    draw_forecast(pen, foreseen, session.game.setup.airlock.facing_limit)
  }

  draw_adrift(pen, session)
  for item in session.game.astronaut.items {
    if item.place is :flying(flight) { draw_flying_tool(pen, item.tool, flight) }
  }
}

fn draw_adrift(pen: Pen, session: Session) {
  her = session.game.astronaut.body
  aim = session.plan.aim
  var pose = Pose { center: her.center(), degrees: her.degrees() }
  if session.is_aiming { pose.hand = aim.hand().rotate(toward(-pose.degrees)) }

  limit = session.game.setup.airlock.facing_limit
  draw_beam(
    pen,
    pose,
    limit,
    if session.game.reading().degrees_off <= limit { green } else { white },
  )
  draw_astronaut(pen, pose)
  if session.is_aiming {
    draw_arrow(pen, pose.center, aim)
    draw_tool(pen, session.tool(), pose.center + aim.hand(), F64(aim.direction))
  }
}

fn draw_flying_tool(pen: Pen, tool: Tool, flight: Body) {
  color = shape_of(tool).color
  line(pen, [flight.center(), flight.center() - flight.velocity() * 0.08], 0.16, "{color}44")
  glow(pen, flight.center(), 0.7, color)
  draw_tool(pen, tool, flight.center(), flight.degrees())
}
