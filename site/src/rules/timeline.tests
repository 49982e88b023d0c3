import ./aim { Aim }
import ./missions { missions }

const setup = missions[4].setup
const solution = missions[4].solution

fn thrown(throws: [TimedThrow]) -> Timeline {
  var timeline = Timeline(setup)
  for timed in throws {
    while timeline.game.ticks < timed.tick { _ = timeline.step() }
    timeline.throw(timed.throw)
  }

  timeline
}

test "going back keeps the later throws, and at its own moment a throw is still ahead" {
  var timeline = thrown(solution)
  for (tick, passed) in [(481, 2), (480, 1), (0, 0), (1, 1), (480, 1), (600, 2)] {
    timeline.go_to(tick)
    expect timeline.game.ticks == tick and timeline.passed.size == passed
    expect timeline.throws() == solution
  }
}

test "it stops at the run's end" {
  var timeline = thrown(solution)
  timeline.go_to(0)
  timeline.go_to(6000)
  expect timeline.game.ending == :home and timeline.game.ticks / 12 == 147
}

test "throws that share a moment are all ahead there, and each can be gone to" {
  throws = [0, 1, 2].map(slot => TimedThrow { tick: 7, throw: Throw { ..solution[0].throw, slot } })
  var timeline = thrown(throws)
  timeline.go_to(7)
  expect timeline.ahead == throws
  for index in [2, 1, 0, 1] {
    expect timeline.go_to_throw(index) == throws[index].throw
    expect timeline.passed.size == index and timeline.game.ticks == 7
    expect timeline.previous_throw() == [none, some(0), some(1)][index]
    expect timeline.next_throw() == [some(1), some(2), none][index]
  }
}

// The wrench goes off to the right, and never comes back for its second throw.
const wrench_away = Throw { slot: 2, aim: Aim { direction: 0, strength: 20 } }

test "a later throw is skipped while its tool isn't in the bag, and is made again once it is" {
  var timeline = thrown(solution)
  timeline.go_to(0)
  timeline.throw(wrench_away, replacing: :the_one_due)
  timeline.go_to(480)
  before = copy timeline.game
  expect timeline.step() == [:skipped(:wrench)] and timeline.game == before
  expect timeline.skipped == [1] and timeline.throws()[1] == solution[1]

  timeline.go_to(0)
  timeline.throw(solution[0].throw, replacing: :the_one_due)
  timeline.go_to(480)
  expect timeline.step() == [:thrown(:wrench)] and timeline.skipped.is_empty()
}

test "a throw stays ahead if the run now ends before it, or at its very moment" {
  var won = thrown(solution)
  won.go_to(6000)
  last = TimedThrow {
    tick: won.game.ticks + each(0, 1, 100),
    throw: Throw { ..wrench_away, slot: 0 },
  }

  softer = Throw { slot: 2, aim: Aim { ..solution[0].throw.aim, strength: 60 } }
  var timeline = thrown([TimedThrow { tick: 0, throw: softer }, solution[1], last])
  timeline.go_to(0)
  timeline.throw(solution[0].throw, replacing: :the_one_due)
  expect timeline.go_to_throw(2) == last.throw and timeline.step().is_empty()
  expect timeline.game == won.game and timeline.ahead == [last] and timeline.skipped.is_empty()
  expect not timeline.is_at_throw() and timeline.next_throw() is none
}

type Slot = Int where 0 <= it < 3

// These are the timeline's own methods, below the moves that a player makes.
type Call = throw(Slot, Aim) | go_to(tenths: u8) | go_to_throw(u8) | step

// The model: it plays one game from the start, and knows nothing of going back.
fn played_straight(throws: [TimedThrow], tick: Int) -> Game {
  var game = Game(setup)
  for now in 0..=tick {
    for timed in throws {
      if timed.tick == now { expect game.throw(timed.throw) }
    }

    if now < tick { _ = game.step() }
  }

  game
}

test "however a moment is reached, it's what its throws give when played straight" (
  calls: List<Call>,
) {
  set_time_limit(120s)
  var timeline = Timeline(setup)
  var throws = List<TimedThrow>()
  for call in calls {
    match call {
      :throw(slot, aim) => {
        if timeline.game.ending is not none or not timeline.game.astronaut.has_in_bag(slot) {
          continue
        }

        throws.truncate(timeline.passed.size)
        throws.push(TimedThrow { tick: timeline.game.ticks, throw: Throw { slot, aim } })
        timeline.throw(Throw { slot, aim })
      }
      :go_to(tenths) => {
        timeline.go_to(Int(tenths) * 12)
        expect timeline.passed == throws.filter(timed => timed.tick < Int(tenths) * 12)
      }
      :go_to_throw(number) => {
        if throws.is_empty() { continue }
        index = Int(number) % throws.size
        expect timeline.go_to_throw(index) == throws[index].throw
        expect timeline.passed.size == index and timeline.game.ticks == throws[index].tick
      }
      :step => _ = timeline.step()
    }

    expect timeline.throws() == throws
    expect timeline.game == played_straight(timeline.passed, timeline.game.ticks)
  }
}

type Turn { slot: Slot, aim: Aim, pause: u8 }
type Turns = List<Turn> where it.size <= 6
type Replacements = List<(u8, Slot, Aim)> where it.size <= 4

fn run_of(turns: [Turn]) -> Timeline {
  var timeline = Timeline(setup)
  for turn in turns {
    if timeline.game.ending is none and timeline.game.astronaut.has_in_bag(turn.slot) {
      timeline.throw(Throw { slot: turn.slot, aim: turn.aim })
    }

    for _ in 0..3 * Int(turn.pause) { _ = timeline.step() }
  }

  timeline
}

// The model again, for throws that may not all be made. It gives the last game, and those skipped.
fn played_to_end(throws: [TimedThrow]) -> (Game, List<Int>) {
  var game = Game(setup)
  var skipped = List<Int>()
  while game.ending is none {
    for index, timed in throws {
      if timed.tick == game.ticks and not game.throw(timed.throw) { skipped.push(index) }
    }

    _ = game.step()
  }

  (game, skipped)
}

test "replacing a throw changes nothing before it, and the rest are played as they stand" (
  turns: Turns,
  replacements: Replacements,
  earlier: u8,
) {
  set_time_limit(120s)
  var timeline = run_of(turns)
  var throws = timeline.throws()
  for (number, slot, aim) in replacements {
    if throws.is_empty() { return }
    index = Int(number) % throws.size
    _ = timeline.go_to_throw(index)
    if timeline.game.ending is not none or not timeline.game.astronaut.has_in_bag(slot) { continue }
    var before = copy timeline
    timeline.throw(Throw { slot, aim }, replacing: :the_one_due)
    throws[index].throw = Throw { slot, aim }

    _ = timeline.go_to_throw(index)
    expect timeline.game == before.game and timeline.passed == before.passed
    tick = max(throws[index].tick - Int(earlier), 0)
    timeline.go_to(tick)
    before.go_to(tick)
    expect timeline.game == before.game

    timeline.go_to(6000)
    expect timeline.throws() == throws
      and (timeline.game, timeline.skipped) == played_to_end(throws)
  }
}
