import vectors { vec2 }
import ./aim { Aim }
import ./airlock { Reading }
import ./astronaut { Start }
import ./game { Setup, Throw }
import ./missions { missions }
import ./session { Session }

fn leftward(strength: aim.Strength) -> Throw {
  Throw { slot: 0, aim: Aim { direction: 180, strength } }
}

fn of_first_throw(setup: Setup, throw: Throw) -> Forecast {
  var run = Timeline(setup)
  run.throw(throw)
  Forecast(run)
}

test "the forecast is what then happens" (aimed: Aim) {
  var game = Game(missions[0].setup)
  throw = Throw { slot: 1, aim: aimed }
  forecast = of_first_throw(game.setup, throw)
  expect game.throw(throw)

  var events = List<Event>()
  for tick, foreseen in forecast.course {
    if tick > 0 { events = game.step() }
    expect game.astronaut.body == foreseen
    if game.astronaut.items[1].place is :flying(flight) {
      expect forecast.tracks[1].path[tick] == flight.center()
    }
  }

  if forecast.outcome is some(outcome) {
    expect events.has(outcome)
  } else {
    expect game.ticks == 2400
  }

  expect forecast.tracks[0].path.is_empty()
}

test "a course that the airlock refuses ends where she reaches the handle" {
  forecast = of_first_throw(missions[0].setup, leftward(90))
  expect forecast.outcome == :refused(:too_fast, Reading { speed: 150, degrees_off: 0 })
  expect forecast.course.last()?.center().x.to_fixed(1) == "12.5"
}

test "a refusal that she overcomes by turning is forecast as getting home" {
  start = Start { position: vec2(12.4, 6.0), facing: 120.0, turn_rate: -30.0 }
  forecast = of_first_throw(Setup { ..missions[0].setup, start }, leftward(10))
  expect forecast.outcome == :ended(:home)
  expect forecast.tracks[0].place is :flying(_)
}

test "a new throw's forecast leaves out the throws ahead" {
  mission = missions[4]
  var session = Session(mission.setup)
  for timed in mission.solution {
    session.move_to(timed.tick)
    session.choose(timed.throw.slot)
    session.set_aim(timed.throw.aim)
    _ = session.throw()
  }

  session.move_to_throw(0)
  expect session.forecast() == of_first_throw(mission.setup, mission.solution[0].throw)
  expect session.forecast()?.outcome != :ended(:home)
}

test "with an empty bag, the forecast makes the throws ahead, and each flight has its own track" {
  var session = Session(missions[5].setup)
  session.set_aim(missions[5].solution[0].throw.aim)
  _ = session.throw()
  session.move_to(12)
  expect session.forecast()?.outcome == :ended(:home)

  session.move_to(600)
  session.set_aim(Aim { direction: 180, strength: 100 })
  expect session.throw() is not none
  session.move_to(12)
  forecast = session.forecast() else panic("time is stopped")
  expect forecast.outcome != :ended(:home)
  expect forecast.tracks.map(track => track.place) == [:lost, :bag]

  session.stop_aiming()
  for foreseen in forecast.course {
    expect session.game().astronaut.body == foreseen
    _ = session.advance(1.00001 / 120.0)
  }

  expect session.game().ticks > 600
}

test "with an empty bag, a throw that will be skipped starts no track" {
  var session = Session(missions[5].setup)
  session.set_aim(missions[5].solution[0].throw.aim)
  _ = session.throw()
  session.move_to(600)
  expect session.throw() is not none
  session.move_to(0)
  session.set_aim(Aim { direction: 180, strength: 10 })
  expect session.throw(replacing: :the_one_due) is not none
  session.move_to(12)
  var alone = Timeline(missions[5].setup)
  alone.throw(leftward(10))
  alone.go_to(12)
  expect session.forecast() == Forecast(alone)
}
