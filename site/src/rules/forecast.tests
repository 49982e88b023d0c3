import vectors { vec2 }
import ./aim { Aim }
import ./airlock { Reading }
import ./astronaut { Start }
import ./game { Setup }
import ./missions { missions }

fn leftward(strength: aim.Strength) -> Throw {
  Throw { slot: 0, aim: Aim { direction: 180, strength } }
}

test "the forecast is what then happens" (aimed: Aim) {
  var game = Game(missions[0].setup)
  throw = Throw { slot: 1, aim: aimed }
  forecast = Forecast(game, throw)
  expect game.throw(throw)

  var events = List<Event>()
  for tick, foreseen in forecast.course {
    if tick > 0 { events = game.step() }
    expect game.astronaut.body == foreseen
    if game.astronaut.items[1].place is :flying(flight) {
      expect forecast.tracks[1].path[tick] == flight.center()
    }
  }

  if forecast.outcome is some(outcome) {
    expect events.has(outcome)
  } else {
    expect game.ticks == 2400
  }

  expect forecast.tracks[0].path.is_empty()
}

test "a course that the airlock refuses ends where she reaches the handle" {
  forecast = Forecast(Game(missions[0].setup), leftward(90))
  expect forecast.outcome == :refused(:too_fast, Reading { speed: 150, degrees_off: 0 })
  expect forecast.course.last()?.center().x.to_fixed(1) == "12.5"
}

test "a refusal that she overcomes by turning is forecast as getting home" {
  start = Start { position: vec2(12.4, 6.0), facing: 120.0, turn_rate: -30.0 }
  forecast = Forecast(Game(Setup { ..missions[0].setup, start }), leftward(10))
  expect forecast.outcome == :ended(:home)
  expect forecast.tracks[0].place is :flying(_)
}
