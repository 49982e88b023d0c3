// The astronaut. She's drawn from the side, facing right, and then turned to her heading.
import browser
import vectors { vec2 }
import ../rules/units { Point }
import ./pen { Pen, box, disc, ink, line, placed, white }

const shaded = "#aab6d0"
const orange = "#f2762e"

// Where her hand floats when it has nothing to do, measured from her center before she's turned.
pub const resting_hand = vec2(0.42, 0.1)

pub data Pose { center: Point, degrees: F64, hand: Point = resting_hand, scale: F64 = 1.0 }

pub fn draw_astronaut(pen: Pen, pose: Pose) {
  placed(pen, pose.center, pose.degrees, () => {
    pen.scale(pose.scale, pose.scale)
    limb(pen, [vec2(0.05, -0.1), vec2(0.3, -0.04), vec2(0.46, -0.16)], 0.14, shaded)
    leg(pen, vec2(0.02, 0.44), vec2(-0.22, 0.54), shaded)
    backpack(pen)
    leg(pen, vec2(0.25, 0.34), vec2(0.14, 0.58), white)
    limb(pen, [vec2(0.0, -0.06), vec2(-0.02, 0.12)], 0.4, white)
    line(pen, [vec2(-0.19, 0.19), vec2(0.15, 0.19)], 0.05, orange)
    limb(pen, [vec2(-0.24, 0.3), vec2(-0.12, 0.32)], 0.2, orange)
    helmet(pen)
    arm(pen, pose.hand)
  })
}

// Her lamp's beam is as wide as the airlock's limit, so she's facing the handle when it's lit.
pub fn draw_beam(pen: Pen, pose: Pose, facing_limit: Int, color: Str) {
  length = 3.4
  spread = F64(facing_limit).to_radians()
  placed(pen, pose.center, pose.degrees, () => {
    light = pen.create_radial_gradient(0, 0, 0, 0, 0, length)
    light.add_color_stop(0, "{color}88")
    light.add_color_stop(1, "{color}00")
    pen.fill_style = light
    pen.begin_path()
    pen.move_to(0, 0)
    pen.arc(0, 0, length, -spread, spread)
    pen.fill()
  })
}

fn limb(pen: Pen, joints: [Point], width: F64, color: Str) {
  line(pen, joints, width + 0.05, ink)
  line(pen, joints, width, color)
}

fn leg(pen: Pen, knee: Point, ankle: Point, color: Str) {
  limb(pen, [vec2(-0.02, 0.2), knee, ankle], 0.19, color)
  limb(pen, [ankle, ankle + vec2(0.1, 0.06)], 0.14, "#66739a")
}

fn arm(pen: Pen, hand: Point) {
  shoulder = vec2(-0.02, -0.08)
  limb(pen, [shoulder, shoulder.mix(hand, 0.45) + vec2(-0.02, 0.09), hand], 0.14, white)
  disc(pen, shoulder, 0.05, "#3f7be0")
  disc(pen, hand, 0.11, ink)
  disc(pen, hand, 0.085, orange)
}

fn backpack(pen: Pen) {
  line(pen, [vec2(-0.38, -0.3), vec2(-0.4, -0.54)], 0.025, shaded)
  disc(pen, vec2(-0.4, -0.54), 0.035, orange)
  box(pen, vec2(-0.3, -0.06), vec2(0.35, 0.61), 0.11, ink)
  box(pen, vec2(-0.3, -0.06), vec2(0.3, 0.56), 0.09, shaded)
  box(pen, vec2(-0.3, -0.16), vec2(0.3, 0.06), 0.0, orange)
}

fn helmet(pen: Pen) {
  disc(pen, vec2(0.05, -0.41), 0.295, ink)
  disc(pen, vec2(0.05, -0.41), 0.27, white)
  limb(pen, [vec2(0.11, -0.41), vec2(0.19, -0.41)], 0.28, "#e9a62c")
  line(pen, [vec2(0.16, -0.49), vec2(0.23, -0.48), vec2(0.27, -0.43)], 0.035, "#fff3cf")
}
