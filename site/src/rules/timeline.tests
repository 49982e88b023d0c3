import ./aim { Aim }
import ./missions { missions }

const setup = missions[4].setup
const solution = missions[4].solution

fn thrown(throws: [Cue]) -> Timeline {
  var timeline = Timeline(setup)
  for cue in throws {
    while timeline.game.ticks < cue.tick { _ = timeline.step() }
    timeline.throw(cue.throw)
  }

  timeline
}

test "going back keeps the later throws, and at its own moment a throw is still ahead" {
  var timeline = thrown(solution)
  for (tick, made) in [(481, 2), (480, 1), (0, 0), (1, 1), (480, 1), (600, 2)] {
    timeline.go_to(tick)
    expect timeline.game.ticks == tick and timeline.made.size == made
    expect timeline.throws() == solution
  }
}

test "it stops at the run's end" {
  var timeline = thrown(solution)
  timeline.go_to(0)
  timeline.go_to(6000)
  expect timeline.game.ending == :home and timeline.game.ticks / 12 == 147
}

test "throws that share a moment are all ahead there, and each can be gone to" {
  throws = [0, 1, 2].map(slot => Cue { tick: 7, throw: Throw { ..solution[0].throw, slot } })
  var timeline = thrown(throws)
  timeline.go_to(7)
  expect timeline.ahead == throws
  for index in [2, 1, 0, 1] {
    expect timeline.go_to_throw(index) == throws[index].throw
    expect timeline.made.size == index and timeline.game.ticks == 7
    expect timeline.previous_throw() == [none, some(0), some(1)][index]
    expect timeline.next_throw() == [some(1), some(2), none][index]
  }
}

type Slot = Int where 0 <= it < 3
type Move = throw(Slot, Aim) | go_to(tenths: u8) | go_to_throw(u8) | step

// The model: it plays one game from the start, and knows nothing of going back.
fn played_straight(throws: [Cue], tick: Int) -> Game {
  var game = Game(setup)
  for now in 0..=tick {
    for cue in throws {
      if cue.tick == now { expect game.throw(cue.throw) }
    }

    if now < tick { _ = game.step() }
  }

  game
}

test "however a moment is reached, it's what its throws give when played straight" (
  moves: List<Move>,
) {
  set_time_limit(120s)
  var timeline = Timeline(setup)
  var throws = List<Cue>()
  for move in moves {
    match move {
      :throw(slot, aim) => {
        if timeline.game.ending is not none or not timeline.game.astronaut.has_in_bag(slot) {
          continue
        }

        throws.truncate(timeline.made.size)
        throws.push(Cue { tick: timeline.game.ticks, throw: Throw { slot, aim } })
        timeline.throw(Throw { slot, aim })
      }
      :go_to(tenths) => {
        timeline.go_to(Int(tenths) * 12)
        expect timeline.made == throws.filter(cue => cue.tick < Int(tenths) * 12)
      }
      :go_to_throw(number) => {
        if throws.is_empty() { continue }
        index = Int(number) % throws.size
        expect timeline.go_to_throw(index) == throws[index].throw
        expect timeline.made.size == index and timeline.game.ticks == throws[index].tick
      }
      :step => _ = timeline.step()
    }

    expect timeline.throws() == throws
    expect timeline.game == played_straight(timeline.made, timeline.game.ticks)
  }
}
