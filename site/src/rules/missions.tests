import ./game { Game }

pub type MissionIndex = Int where 0 <= it < 8

expect missions.size == 8

fn played(mission: Mission, throws: [TimedThrow]) -> Game {
  var game = Game(mission.setup)
  while game.ending is none {
    for next in throws {
      if next.tick == game.ticks { expect game.throw(next.throw) }
    }

    _ = game.step()
  }

  game
}

test "every mission can be won with every tool" {
  mission = each(missions)
  game = played(mission, mission.solution)
  expect game.ending == :home
  expect game.astronaut.items.all(item => item.place == :bag)
}

test "no mission is won by doing nothing" { expect played(each(missions), []).ending != :home }

test "she starts clear of the station, and the handle is on a module's surface" {
  setup = each(missions).setup
  expect setup.parts.all(part => clearance(part, setup.start.position) > astronaut.radius)
  expect setup.parts.any(
    part => part.material == :module and clearance(part, setup.airlock.handle.point()).abs() < 0.001
  )
}

fn clearance(part: Part, point: units.Point) -> F64 {
  (point - part.nearest_on_axis(point)).length() - part.radius
}

test "the missions keep the names that players' stars are saved under" {
  expect missions.map(mission => mission.name) == [
    "First Push", "About Face", "Hard Brake", "Tumble", "Round the Corner", "Bank Shot",
    "Short of Breath", "The Long Way Home",
  ]
}
