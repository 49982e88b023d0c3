import vectors { vec2 }
import ./body
import ./units { exact }

// She floats between a wall on her left and the airlock on her right.
pub const corridor = Setup {
  parts: [
    Part(:truss, (2.0, 2.0), (2.0, 10.0), 0.25),
    Part(:module, (11.0, 2.0), (11.0, 10.0), 1.0),
  ],
  airlock: Airlock {
    handle: exact(vec2(10.0, 6.0)),
    outward: 180.0,
    speed_limit: 70,
    facing_limit: 20,
  },
  start: Start { position: vec2(6.0, 6.0), facing: 0.0 },
  tools: [:wrench, :battery],
  air_seconds: 30,
}

fn play_out(edit game: Game) -> List<Event> {
  var events = List<Event>()
  while game.ending is none { events.append(game.step()) }
  events
}

test "a gentle throw at the wall brings her home with everything" {
  var game = Game(corridor)
  expect game.throw(Throw { slot: 0, aim: Aim { direction: 180, strength: 50 } })
  expect play_out(edit game) is [:tool_bounced(..), :caught(:wrench), :ended(:home)]
  expect game.astronaut.carried_mass() == 16

  // 44 kg m/s moves 76 kg at 0.579 m/s.
  expect game.reading() == Reading { speed: 58, degrees_off: 0 }
}

test "if she's too fast, hitting the hatch doesn't slow her enough to get in" {
  var game = Game(corridor)
  expect game.throw(Throw { slot: 0, aim: Aim { direction: 180, strength: 61 } })
  refusals = play_out(edit game).filter(event => event is :refused(..))
  refusal = Event.refused(:too_fast, Reading { speed: 71, degrees_off: 0 })
  expect refusals == [refusal, refusal]
  expect game.ending == :out_of_air
}

test "she's let in if she turns to the handle while it's still in reach" {
  start = Start { position: vec2(9.0, 6.0), facing: 80.0, turn_rate: -30.0 }
  var game = Game(Setup { ..corridor, start })
  _ = play_out(edit game)
  expect game.ending == :home and game.ticks == 2 * ticks_per_second
}

test "her air lasts just as long as it says, and then nothing can be thrown" {
  var game = Game(corridor)
  expect play_out(edit game) == [:ended(:out_of_air)]
  expect game.ticks == 30 * ticks_per_second and game.air_seconds_left() == 0
  expect not game.throw(Throw { slot: 0, aim: Aim { direction: 180, strength: 50 } })
}

test "she can drift away" {
  var game = Game(corridor)
  expect game.throw(Throw { slot: 1, aim: Aim { direction: 90, strength: 100 } })
  expect play_out(edit game) == [:lost(:battery), :ended(:drifted_away)]
}

// The momentum across and down and the angular momentum of everything, worked out afresh in floats.
fn totals(game: Game) -> (F64, F64, F64) {
  var bodies: List<body.Body> = [game.astronaut.body]
  for item in game.astronaut.items {
    if item.place is :flying(flight) { bodies.push(flight) }
  }

  (
    bodies.sum(b => F64(b.mass) * b.velocity().x),
    bodies.sum(b => F64(b.mass) * b.velocity().y),
    bodies.sum(
      b => F64(b.mass)
        * (0.64 * (F64(b.turn_rate()) / 1e6).to_radians() + b.center().cross(b.velocity()))
    ),
  )
}

test "in any game, the motion that's seen is conserved until something bounces or is lost" (
  moves: List<(Bool, Aim, u8)>,
) {
  var game = Game(corridor)
  for (is_heavy, aim, pause) in moves {
    var before = totals(game)
    _ = game.throw(Throw { slot: if is_heavy { 1 } else { 0 }, aim })
    for _ in 0..pause {
      is_isolated =
        game.step().all(event => event is not (:bumped(_) | :tool_bounced(..) | :lost(_)))
      now = totals(game)
      if is_isolated {
        expect (now.0 - before.0).abs() < 1e-9 and (now.1 - before.1).abs() < 1e-9
        expect (now.2 - before.2).abs() < 0.005
      }

      before = now
    }
  }
}

expect [0, 7, 8, 15, 16].map(kept => stars(kept, 16)) == [1, 1, 2, 2, 3]
