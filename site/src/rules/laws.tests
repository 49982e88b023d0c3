// Random play in the real missions, checked against physics that's worked out afresh in floats.
// This covers the geometry that the claims leave out.
import vectors { vec2 }
import ./aim { Aim, Direction, Offset, Strength }
import ./astronaut { Start }
import ./forecast { Forecast }
import ./game { Game, Setup, Throw }
import ./missions { MissionIndex, missions }
import ./timeline { Timeline }
import ./units { Point }

type Slot = Int where 0 <= it <= 3
type Turn { slot: Slot, aim: Aim, pause: u8 }
type Turns = List<Turn> where it.size <= 8

// Calls `check` after every tick, and returns the run as it's left.
fn play(index: MissionIndex, turns: [Turn], check: fn(Game, [Event])) -> Timeline {
  var run = Timeline(missions[index].setup)
  for turn in turns {
    if run.game.ending is not none { return run }
    if run.game.astronaut.has_in_bag(turn.slot) {
      run.throw(Throw { slot: turn.slot, aim: turn.aim })
    }

    for _ in 0..3 * Int(turn.pause) {
      if run.game.ending is not none { return run }
      events = run.step()
      check(run.game, events)
    }
  }

  run
}

// How far a point is outside the station. It's negative inside.
fn clearance(parts: [Part], point: Point) -> F64 {
  parts.map(part => distance_from_axis(part, point) - part.radius).min() else panic("no station")
}

fn distance_from_axis(part: Part, point: Point) -> F64 {
  axis = part.to - part.from
  if (point - part.from).dot(axis) <= 0.0 { return (point - part.from).length() }
  if (point - part.to).dot(axis) >= 0.0 { return (point - part.to).length() }
  axis.cross(point - part.from).abs() / axis.length()
}

test "nothing gets inside the station, or bounces off anything else" (
  index: MissionIndex,
  turns: Turns,
) {
  _ = play(index, turns, (game, events) => {
    parts = game.setup.parts
    expect clearance(parts, game.astronaut.body.center()) > 0.3
    for item in game.astronaut.items {
      if item.place is :flying(flight) { expect clearance(parts, flight.center()) > 0.0 }
    }

    for event in events {
      if event is :bumped(point) | :tool_bounced(_, point) {
        expect parts.any(part => clearance([part], point).abs() < 0.0001)
      }
    }
  })
}

// Long runs of throws can bring her to the hull in ways that random play never finds, so these
// tests put her there. A Spot is a point in the picture, in centimeters.
type Spot { x: Int where 0 <= it <= 1800, y: Int where 0 <= it <= 1200 }
type Centimeters = Int where 0 <= it <= 70

// The point that's `meters` out from the surface nearest to `spot`, unless another part is closer.
fn beside_hull(parts: [Part], spot: Spot, meters: F64) -> Point? {
  point = vec2(F64(spot.x), F64(spot.y)) / 100.0
  part = try parts.min_by(part => clearance([part], point))
  base = part.nearest_on_axis(point)
  found = base + (try (point - base).normalize()) * (part.radius + meters)
  if clearance(parts, found) < meters - 0.001 { none } else { found }
}

test "whichever way she's moving, a tick never leaves her deep in the hull" (
  index: MissionIndex,
  spot: Spot,
  depth: Centimeters,
  course: Direction,
  speed: u8,
) {
  parts = missions[index].setup.parts
  position = beside_hull(parts, spot, 0.7 - F64(depth) / 100.0) else return
  velocity = direction_of(F64(course)) * (F64(speed) / 100.0)
  var her = Astronaut(Start { position, facing: 0.0, velocity }, [])
  _ = her.step(parts)

  // Her arm is 0.5 m long, so from here it can't reach into the hull.
  expect clearance(parts, her.body.center()) > 0.5
}

type Gap = Int where 45 <= it <= 120
type Speed = Int where 0 <= it <= 100

// The line between two points passes through the middle of this part.
fn crosses(part: Part, from: Point, to: Point) -> Bool {
  (axis, way) = (part.to - part.from, to - from)
  axis.cross(from - part.from) * axis.cross(to - part.from) < 0.0
    and way.cross(part.from - from) * way.cross(part.to - from) < 0.0
}

// Her center, and then that of the tool in each slot. A tool that's in the bag is where she is.
fn centers(her: Astronaut) -> List<Point?> {
  [some(her.body.center())] + her.items.map(item => match item.place {
    :bag => some(her.body.center())
    :flying(flight) => some(flight.center())
    :lost => none
  })
}

// A search for ways to speed her up got her to 45 m/s before her air ran out.
test "at any speed, whatever she throws beside the hull, nothing gets into it or through it" (
  index: MissionIndex,
  spot: Spot,
  gap: Gap,
  course: Direction,
  speed: Speed,
  aims: [Aim; 4],
) {
  Setup { parts, tools, .. } = missions[index].setup
  position = beside_hull(parts, spot, F64(gap) / 100.0) else return
  velocity = direction_of(F64(course)) * F64(speed)
  var her = Astronaut(Start { position, facing: 0.0, velocity }, tools)
  var before = centers(her)
  for slot in 0..tools.size { expect her.throw(slot, aims[slot]) }

  for _ in 0..30 {
    _ = her.step(parts)
    for which, center in centers(her) {
      (some(from), some(to)) = (before[which], center) else continue
      expect clearance(parts, to) > 0.0 and not parts.any(part => crosses(part, from, to))
    }

    before = centers(her)
  }
}

// Each row has a tick, a slot, a direction, a strength and an offset. Every throw is made in the
// tick of the last catch, and leaves her just not moving toward the truss that she's beside.
const juggling: List<(Int, Slot, Direction, Strength, Offset)> = [
  (0, 2, 337, 67, 0), (808, 2, 91, 11, 0), (828, 1, 167, 95, 40), (868, 1, 35, 36, -40),
  (897, 1, 41, 48, -40), (912, 1, 35, 45, -40), (928, 2, 29, 70, -40), (939, 1, 19, 99, -40),
  (961, 1, 163, 68, 40), (991, 1, 164, 69, 40), (1016, 1, 169, 99, 40), (1044, 1, 12, 99, -40),
  (1067, 3, 37, 50, 40),
]

test "juggling beside a truss doesn't work her into it, or put a tool through it" {
  var game = Game(missions[7].setup)
  for (tick, slot, direction, strength, offset) in juggling {
    while game.ticks < tick { _ = game.step() }
    _ = game.throw(Throw { slot, aim: Aim { direction, strength, offset } })
  }

  // The truss runs along the bottom of the picture, and its top is at 11.12 m.
  her = game.astronaut.body.center()
  for _ in 0..30 {
    _ = game.step()
    for item in game.astronaut.items {
      if item.place is :flying(flight) { expect flight.center().y < 11.12 }
    }
  }

  expect clearance(game.setup.parts, her) > 0.3
}

test "a tool thrown at a truss as she races toward it bounces back to her" {
  setup = missions[7].setup
  start = Start { position: vec2(7.893, 10.4), facing: 0.0, velocity: vec2(2.08, 33.68) }
  var her = Astronaut(start, setup.tools)
  expect her.throw(1, Aim { direction: 301, strength: 100, offset: -40 })
  expect her.throw(3, Aim { direction: 330, strength: 100, offset: -40 })
  expect her.throw(0, Aim { direction: 239, strength: 10, offset: 40 })
  expect her.throw(2, Aim { direction: 47, strength: 100, offset: 40 })
  for _ in 0..10 { _ = her.step(setup.parts) }
  expect her.has_in_bag(2)
}

test "the last of four tools, which leaves her hand deep in a truss, still bounces back" {
  setup = missions[7].setup
  start = Start { position: vec2(7.9, 10.67), facing: 0.0, velocity: vec2(0.0, F64(each(0..30))) }
  var her = Astronaut(start, setup.tools)
  for slot in [1, 0, 2] {
    expect her.throw(slot, Aim { direction: 217, strength: 10, offset: 40 })
  }

  expect her.throw(3, Aim { direction: 37, strength: 100, offset: 40 })
  _ = her.step(setup.parts)
  expect her.has_in_bag(3)
}

fn direction_of(degrees: F64) -> Point {
  vec2(degrees.to_radians().cos(), degrees.to_radians().sin())
}

test "the gauges read her true speed, and the true angle between her lamp and the handle" (
  index: MissionIndex,
  turns: Turns,
) {
  _ = play(index, turns, (game, _) => {
    her = game.astronaut.body
    to_handle = game.setup.airlock.handle.point() - her.center()
    lamp = direction_of(her.degrees())
    angle = lamp.cross(to_handle).atan2(lamp.dot(to_handle)).abs().to_degrees()

    // Both are rounded up to a whole number.
    expect -0.00001 < F64(game.reading().degrees_off) - angle < 1.00001
    expect -0.00001 < F64(game.reading().speed) - 100.0 * her.velocity().length() < 1.00001
  })
}

// In radians a second.
fn turn_rate(body: Body) -> F64 { (F64(body.turn_rate()) / 1e6).to_radians() }

test "at any point in a game, a throw slides and turns her as much as physics says" (
  index: MissionIndex,
  turns: Turns,
  slot: Slot,
  aim: Aim,
) {
  var game = play(index, turns, (_, _) => {}).game
  before = copy game.astronaut.body
  if not game.throw(Throw { slot, aim }) { return }
  (her, item) = (game.astronaut.body, game.astronaut.items[slot])
  :flying(flight) = item.place else panic("it was just thrown")

  forward = direction_of(F64(aim.direction))
  push = forward * (item.tool.top_speed * F64(aim.strength) / 100.0)
  recoil = push * (-F64(flight.mass) / F64(her.mass))
  expect (flight.velocity() - before.velocity() - push).length() < 0.0001
  expect (her.velocity() - before.velocity() - recoil).length() < 0.0001
  expect her.heading == before.heading

  // The tool leaves 0.3 m ahead of where her center was, and their common center doesn't move.
  hand = forward * 0.3 + direction_of(F64(aim.direction + 90)) * (F64(aim.offset) / 100.0)
  shift = hand * (-F64(flight.mass) / F64(her.mass))
  expect (flight.center() - before.center() - hand).length() < 0.0001
  expect (her.center() - before.center() - shift).length() < 0.0001

  // Her mass turns as if it lay 0.8 m out, and the recoil acts at the tool.
  turn = (hand - shift).cross(recoil) / (0.8 * 0.8)
  expect (turn_rate(her) - turn_rate(before) - turn).abs() < 0.001
}

test "at any point in a game, the forecast shows what then becomes of her and of every tool" (
  index: MissionIndex,
  turns: Turns,
  slot: Slot,
  aim: Aim,
) {
  var run = play(index, turns, (_, _) => {})
  var game = copy run.game
  if not game.throw(Throw { slot, aim }) { return }
  run.throw(Throw { slot, aim })
  forecast = Forecast(run)

  var events = List<Event>()
  for tick, foreseen in forecast.course {
    if tick > 0 { events = game.step() }
    expect game.astronaut.body == foreseen
    for other, item in game.astronaut.items {
      if item.place is :flying(flight) {
        expect forecast.tracks[other].path[tick] == flight.center()
      }
    }
  }

  match forecast.outcome {
    some(outcome) => expect events.has(outcome)
    none => expect game.ending is none and forecast.course.size == 20 * 120 + 1
  }

  // After a refusal, the tools are followed a little longer than she is.
  if forecast.outcome is not some(:refused(..)) {
    expect forecast.tracks.map(track => Item { tool: track.tool, place: track.place })
      == game.astronaut.items
  }
}
