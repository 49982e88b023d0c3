import vectors { vec2 }
import ./units { from_millionths, ticks_per_second }

const wall = Part(:truss, (2.0, 0.0), (2.0, 12.0), 0.25)
const leftward = Aim { direction: 180, strength: 50 }

fn at_rest(tools: [Tool]) -> Astronaut {
  Astronaut(Start { position: vec2(6.0, 6.0), facing: 0.0 }, tools)
}

fn drift_for(edit her: Astronaut, seconds: Int, parts: [Part]) -> List<Event> {
  var events = List<Event>()
  for _ in 0..seconds * ticks_per_second { events.append(her.step(parts)) }
  events
}

test "she recoils from a throw, along with what's still in her bag" {
  var her = at_rest([:battery, :wrench])
  expect her.throw(0, leftward)

  // 12 kg at 4 m/s one way is 64 kg at 0.75 m/s the other.
  expect her.body.velocity() == vec2(0.75, 0.0)
  expect her.carried_mass() == 4
}

test "she always recoils the opposite way, and turns only if the throw is off center" (
  tool: Tool,
  aim: Aim,
) {
  var her = at_rest([tool])
  expect her.throw(0, aim)
  expect her.body.velocity().normalize_or_zero().dot(units.toward(F64(aim.direction))) < -0.9999

  turn_rate = from_millionths(her.body.turn_rate())
  expect (turn_rate > 0.01) == (aim.offset > 0)
  expect (turn_rate < -0.01) == (aim.offset < 0)
}

test "a tool can't be thrown twice" {
  var her = at_rest([:wrench])
  expect her.throw(0, leftward)
  expect not her.throw(each(-1, 0, 1), leftward)
}

test "a tool that bounces back is caught for a second push" {
  var her = at_rest([:wrench])
  expect her.throw(0, leftward)
  expect drift_for(edit her, 3, [wall])
    == [:tool_bounced(:wrench, vec2(2.25, 6.0)), :caught(:wrench)]

  // The throw and the catch each give 22 kg m/s, to 64 kg in all.
  expect her.body.velocity() == vec2(0.6875, 0.0)
  expect her.has_in_bag(0)
}

test "a tool that bounces wide of her is lost" {
  var her = at_rest([:wrench])
  expect her.throw(0, Aim { direction: 170, strength: 50 })
  expect drift_for(edit her, 5, [wall]) is [:tool_bounced(..), :lost(:wrench)]
  expect her.items[0].place == :lost and not her.throw(0, leftward)
}

test "she doesn't catch a tool as it leaves her hand" (tool: Tool, aim: Aim, speed: i8) {
  start = Start { position: vec2(9.0, 6.0), facing: 0.0, velocity: vec2(F64(speed) / 40.0, 0.0) }
  var her = Astronaut(start, [tool])
  expect her.throw(0, aim)
  expect not drift_for(edit her, 1, []).has(:caught(tool))
}

test "a tool thrown from against a wall doesn't end up behind it" (tool: Tool, aim: Aim) {
  var her = Astronaut(Start { position: vec2(2.95, 6.0), facing: 0.0 }, [tool])
  expect her.throw(0, aim)
  for _ in 0..20 {
    _ = her.step([wall])
    if her.items[0].place is :flying(flight) { expect flight.center().x >= 2.45 }
  }
}

// She's at (6, 6), with her wrench in flight `gap` away.
fn with_wrench_at(gap: Point, wrench_velocity: Point, velocity: Point = Point.zero()) -> Astronaut {
  center = vec2(6.0, 6.0)
  flight = Body { mass: 4, position: exact(center + gap), momentum: exact(wrench_velocity * 4.0) }
  Astronaut {
    body: Body { mass: 60, position: exact(center), momentum: exact(velocity * 60.0) },
    items: [Item { tool: :wrench, place: :flying(flight) }],
  }
}

test "she catches a tool from a meter away on any side, and from no farther" (degrees: u16) {
  ray = units.toward(F64(degrees))

  // In a tick, it comes a centimeter closer.
  var near = with_wrench_at(ray * 1.0099, ray * -1.2)
  var far = with_wrench_at(ray * 1.0101, ray * -1.2)
  expect near.step([]) == [:caught(:wrench)]
  expect far.step([]).is_empty()
}

test "she catches a tool that she overtakes, but not one that keeps pace with her" {
  var faster = with_wrench_at(vec2(0.9, 0.0), vec2(1.2, 0.0), velocity: vec2(1.21, 0.0))
  var as_fast = with_wrench_at(vec2(0.9, 0.0), vec2(1.2, 0.0), velocity: vec2(1.2, 0.0))
  expect faster.step([]) == [:caught(:wrench)]
  expect as_fast.step([]).is_empty()
}

test "she bounces off the hull 0.7 m from her center, as fast as before and with all her spin" {
  start = Start {
    position: vec2(4.15, 6.0),
    facing: 0.0,
    velocity: vec2(-1.2, 0.6),
    turn_rate: 60.0,
  }

  var her = Astronaut(start, [:wrench])
  expect drift_for(edit her, 2, [wall]) is [:bumped(_)]
  expect her.body.velocity() == vec2(1.2, 0.6)
  expect her.body.turn_rate() == 60 * units.degree and her.body.degrees() == 120.0
  expect (her.body.center() - vec2(4.15, 7.2)).length() < 0.011
}

test "two tools that reach her in the same tick are both caught" {
  var her = with_wrench_at(vec2(0.9, 0.0), vec2(-7.0, 0.0))
  hammer = Body { mass: 6, position: exact(vec2(6.0, 6.9)), momentum: exact(vec2(0.0, -42.0)) }
  her.items.push(Item { tool: :hammer, place: :flying(hammer) })
  expect her.step([]) == [:caught(:wrench), :caught(:hammer)]
  expect her.body.velocity() == vec2(-0.4, -0.6)
}

test "a tool bounces off the hull 0.2 m from its center" {
  var her = at_rest([:wrench])
  expect her.throw(0, leftward)
  while her.step([wall]).is_empty() {}
  expect her.items[0].place is :flying(flight) and flight.center() == vec2(2.45, 6.0)
}
