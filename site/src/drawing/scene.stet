// The whole picture, in two layers: the scenery, which is painted once, and all that moves.
import ../rules/aim { Aim, Tool }
import ../rules/body { Body }
import ../rules/forecast { Forecast }
import ../rules/game { Game, Setup }
import ../rules/session { Session }
import ../rules/traces { Traces }
import ../rules/units { Point, toward }
import ./effects { draw_flashes, draw_trail }
import ./figure { Pose, draw_astronaut, draw_beam, resting_hand }
import ./hatch { doorway, draw_hatch, draw_limits, draw_reach, sign_center }
import ./hull { draw_part }
import ./layout { Disc, Layout }
import ./pen { Pen, glow, green, line, start_picture, white }
import ./plan { arrow_discs, draw_arrow, draw_forecast, label_forecast }
import ./sky { draw_sky }
import ./tools { draw_tool, shape_of }

pub fn draw_scenery(pen: Pen, setup: Setup, seed: Int) {
  // The ring and the sign are those of this setup's airlock.
  claim draw_reach.calls.size == 1 and draw_limits.calls.size == 1
  claim before draw_reach(_, lock) { identical(lock, setup.airlock) }
  claim before draw_limits(_, lock) { identical(lock, setup.airlock) }

  start_picture(pen)
  draw_sky(pen, seed)
  draw_reach(pen, setup.airlock)
  for part in setup.parts { draw_part(pen, part) }
  draw_limits(pen, setup.airlock)
}

pub fn draw_action(pen: Pen, session: Session, forecast: Forecast?, traces: Traces) {
  // Her beam is drawn for this airlock's limit, and so is the one at the end of her course.
  claim before draw_beam(_, _, limit, _) { limit == session.game().setup.airlock.facing_limit }

  start_picture(pen)
  lock = session.game().setup.airlock
  draw_trail(pen, traces.trail)
  draw_hatch(pen, lock, eased((traces.seconds_home else 0.0) / 0.6))
  if forecast is some(foreseen) { draw_forecast(pen, foreseen, lock.facing_limit) }

  if traces.seconds_home is some(seconds) {
    draw_going_in(pen, session.game(), seconds)
  } else {
    draw_outside(pen, session)
  }

  for item in session.game().astronaut.items {
    if item.place is :flying(flight) { draw_flying_tool(pen, item.tool, flight) }
  }

  if forecast is some(foreseen) { label_forecast(pen, foreseen, layout_of(session)) }
  draw_flashes(pen, traces.flashes)
}

// She holds the tool out along the line of the throw, where it doesn't hide her.
fn grip(aim: Aim) -> Point { aim.hand() + aim.forward() * 0.25 }
fn held_tool(aim: Aim) -> Point { grip(aim) + aim.forward() * 0.18 }

fn layout_of(session: Session) -> Layout {
  center = session.game().astronaut.body.center()
  aim = session.plan.aim
  lock = session.game().setup.airlock
  var layout = Layout {
    her: [Disc { center, radius: 0.8 }],
    arrow: [],
    landmarks: [
      Disc { center: sign_center(lock), radius: 1.0 },
      Disc { center: lock.handle.point(), radius: 0.4 },
    ],
  }

  if session.is_aiming() {
    layout.her.push(Disc { center: center + held_tool(aim), radius: 0.4 })
    layout.arrow = arrow_discs(center, aim)
  }

  layout
}

fn draw_outside(pen: Pen, session: Session) {
  her = session.game().astronaut.body
  aim = session.plan.aim
  var pose = Pose { center: her.center(), degrees: her.degrees() }
  if session.is_aiming() { pose.hand = grip(aim).rotate(toward(-pose.degrees)) }

  limit = session.game().setup.airlock.facing_limit
  draw_beam(
    pen,
    pose,
    limit,
    if session.game().reading().degrees_off <= limit { green } else { white },
  )
  draw_astronaut(pen, pose)
  if session.is_aiming() {
    draw_arrow(pen, pose.center, aim)
    draw_tool(pen, session.tool(), pose.center + held_tool(aim), F64(aim.direction))
  }
}

// She pulls herself into the doorway, turns upright and waves.
fn draw_going_in(pen: Pen, game: Game, seconds: F64) {
  her = game.astronaut.body
  share = eased((seconds - 0.3) / 1.3)
  tilt = (her.degrees() + 180.0).floor_mod(360.0) - 180.0
  waving_hand = toward(-35.0 + 14.0 * (min(seconds, 5.0) * 8.0).sin()) * 0.55
  pose = Pose {
    center: her.center().mix(doorway(game.setup.airlock), share),
    degrees: tilt * (1.0 - share),
    hand: resting_hand.mix(waving_hand, share),
    scale: 1.0 - 0.15 * share,
  }

  draw_astronaut(pen, pose)
}

// Goes smoothly from 0 to 1 as `share` does, and stays there.
fn eased(share: F64) -> F64 {
  within = share.clamp(0.0, 1.0)
  within * within * (3.0 - 2.0 * within)
}

fn draw_flying_tool(pen: Pen, tool: Tool, flight: Body) {
  color = shape_of(tool).color
  line(pen, [flight.center(), flight.center() - flight.velocity() * 0.08], 0.16, "{color}44")
  glow(pen, flight.center(), 0.7, color)
  draw_tool(pen, tool, flight.center(), flight.degrees())
}
