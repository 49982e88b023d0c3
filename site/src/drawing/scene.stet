// The whole picture, in two layers: the scenery, which is painted once, and all that moves.
import ../rules/game { Game, Setup }
import ./figure { Pose, draw_astronaut, draw_beam }
import ./hatch { draw_hatch, draw_limits, draw_reach }
import ./hull { draw_part }
import ./pen { Pen, green, start_picture, white }
import ./sky { draw_sky }

pub fn draw_scenery(pen: Pen, setup: Setup, seed: Int) {
  start_picture(pen)
  draw_sky(pen, seed)
  draw_reach(pen, setup.airlock)
  for part in setup.parts { draw_part(pen, part) }
  draw_limits(pen, setup.airlock)
}

pub fn draw_action(pen: Pen, game: Game) {
  start_picture(pen)
  lock = game.setup.airlock
  pose = Pose { center: game.astronaut.body.center(), degrees: game.astronaut.body.degrees() }
  is_facing = game.reading().degrees_off <= lock.facing_limit
  draw_hatch(pen, lock, 0.0)
  draw_beam(pen, pose, lock.facing_limit, if is_facing { green } else { white })
  draw_astronaut(pen, pose)
}
