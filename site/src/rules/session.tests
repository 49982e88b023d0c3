import ./missions { MissionIndex, missions }
import ./moves { Move, is_aimed_at, play, spelled_out }

fn first_mission() -> Session { Session(missions[0].setup) }

test "a mission opens with a throw aimed away from the handle" {
  session = first_mission()
  expect session.is_aiming()
  expect session.plan == Throw { slot: 0, aim: Aim { direction: 180, strength: 50 } }
}

test "time passes only while the player isn't aiming" {
  var session = first_mission()
  _ = session.advance(1.0)
  expect session.game().ticks == 0
  session.stop_aiming()
  _ = session.advance(1.0)
  expect session.game().ticks == 120
}

test "a throw ends the same way at any frame rate" {
  var smooth = first_mission()
  _ = smooth.throw()
  var jerky = copy smooth
  _ = jerky.advance(20.0)

  rate = each(24, 60, 144)
  for _ in 0..20 * rate { _ = smooth.advance(1.0 / F64(rate)) }
  expect smooth.game() == jerky.game() and smooth.game().ending == :home
}

test "throwing twice in a row throws just one tool" {
  var session = first_mission()
  expect session.throw() == :thrown(:hammer)
  expect session.throw() is none and session.timeline.throws().size == 1
}

test "aiming moves on to the next tool, until the bag is empty" {
  var session = first_mission()
  for tool in missions[0].setup.tools {
    expect session.can_aim() and session.throw() == :thrown(tool)
    session.start_aiming()
  }

  expect not session.is_aiming() and not session.can_aim()
}

// Mission 5's wrench is thrown at once, and is in flight at 0.5 s and back by 4 s.
fn with_wrench_thrown() -> Session {
  var session = Session(missions[4].setup)
  session.choose(2)
  session.set_aim(missions[4].solution[0].throw.aim)
  _ = session.throw()
  session
}

test "a tool stands in for the chosen one until that's back, whatever is done to the aim or to time" {
  var session = with_wrench_thrown()
  session.move_to(60)
  expect session.is_aiming() and session.tool() == :hammer
  session.set_aim(session.plan.aim.nudged(strength: 1))
  session.stop_aiming()
  session.start_aiming()
  expect session.tool() == :hammer
  if each(true, false) {
    session.move_to(480)
  } else {
    session.stop_aiming()
    _ = session.advance(3.5)
    session.start_aiming()
  }

  expect session.plan == Throw { slot: 2, aim: Aim { direction: 180, strength: 66 } }
}

test "choosing the tool that stands in keeps it" {
  var session = with_wrench_thrown()
  session.move_to(60)
  session.choose(0)
  session.move_to(480)
  expect session.tool() == :hammer
}

test "without a move in time, the next tool stays chosen once it has been aimed" {
  var session = with_wrench_thrown()
  session.start_aiming()
  session.stop_aiming()
  _ = session.advance(4.0)
  session.start_aiming()
  expect session.can_throw(2) and session.tool() == :hammer
}

test "time stays stopped with an empty bag, even if the run is set aside and brought back" {
  var session = Session(missions[5].setup)
  _ = session.throw()
  session.move_to(12)
  session.restart(Session(missions[5].setup), Traces())
  expect session.undo() is not none
  session.choose_next()
  expect session.advance(1.0).is_empty() and session.game().ticks == 12
  expect session.is_stopped and not session.is_aiming() and session.throw() is none
}

fn with_throws(setup: Setup, throws: [TimedThrow]) -> Session {
  var session = Session(setup)
  for timed in throws {
    if timed.tick > session.game().ticks { session.move_to(timed.tick) }
    session.choose(timed.throw.slot)
    session.set_aim(timed.throw.aim)
    expect session.throw() is not none
  }

  session
}

test "of the throws that share a moment, the next to be made is the one that's replaced" {
  aim = Aim { direction: 180, strength: 20 }
  var throws = [0, 1, 2].map(slot => TimedThrow { tick: 7, throw: Throw { slot, aim } })
  var session = with_throws(missions[4].setup, throws)
  index = each(0, 1, 2)
  if index == 0 { session.move_to(7) } else { session.move_to_throw(index) }
  session.choose(index)
  session.set_aim(aim.nudged(strength: 1))
  expect session.throw(replacing: :the_one_due) == :thrown(missions[4].setup.tools[index])
  throws[index].throw.aim.strength = 21
  expect session.timeline.ahead == throws[index + 1..] and not session.can_replace_throw()
  _ = session.advance(0.1)
  expect session.timeline.passed == throws and session.timeline.skipped.is_empty()
}

test "a replay that's stopped at a throw's very moment can replace it" {
  var session = with_throws(missions[4].setup, missions[4].solution)
  session.move_to(479)
  session.stop_aiming()
  _ = session.advance(1.001 / 120.0)
  expect session.game().ticks == 480 and session.throw(replacing: :the_one_due) is none
  session.start_aiming()
  expect session.throw(replacing: :the_one_due) == :thrown(:wrench)
}

// The model is a list of throws. For each new one, it also keeps that throw, the game that it was
// made in, and what the list was before it.
type Model {
  throws: List<TimedThrow> = [],
  to_undo: List<(TimedThrow, Game, List<TimedThrow>)> = [],
  has_replaced: Bool = false,
}

// Makes the move in both the session and the model, and compares them.
fn Model.follow(edit self, edit session: Session, move: Move) {
  before = copy session
  passed = before.timeline.passed.size
  aimed = TimedThrow { tick: before.game().ticks, throw: before.plan }
  is_due = before.is_stopped and @throws.get(passed)?.tick == aimed.tick and before.can_aim()
  expect before.can_replace_throw() == is_due

  has_thrown = play(edit session, move)
  (now, is_over) = (session.game().ticks, session.game().ending is not none)
  if has_thrown {
    expect not session.is_stopped
    @to_undo.push((aimed, before.game(), @throws))
  }

  match move {
    :throw => if has_thrown { @throws = @throws[..passed] + [aimed] }
    :replace => {
      expect has_thrown == is_due
      if is_due {
        @throws[passed] = aimed
        @has_replaced = true
      } else {
        expect session == before
      }
    }
    :drift(span) => expect now == aimed.tick + span.in_ticks() or is_over
    :move_to(span) => {
      expect now == span.in_ticks() or (now < span.in_ticks() and is_over)
      expect session.timeline.passed == @throws.filter(timed => timed.tick < now)
      expect @has_replaced or @throws.all(timed => timed.tick < now or not is_over)
      expect session.plan.aim == before.plan.aim and session.is_aiming() == session.can_aim()
    }
    :undo => if @to_undo.pop() is some((newest, game, earlier)) {
      expect is_aimed_at(session, newest) and session.game() == game
      @throws = earlier
    } else {
      expect session == before
    }
    else => if move.throw_index(before) is some(index) {
      // Only a replacement can end the run before a throw, or leave her without its tool.
      is_upset = @has_replaced and not session.can_throw(@throws[index].throw.slot)
      expect is_aimed_at(session, @throws[index]) or is_upset
    }
  }

  expect session.timeline.throws() == @throws and session.can_undo() == not @throws.is_empty()
}

test "whatever the player does, only a throw or a replacement changes a run, and Undo takes it back" (
  index: MissionIndex,
  moves: List<Move>,
) {
  set_time_limit(120s)
  mission = missions[index]
  var session = Session(mission.setup), model = Model {}

  // Starting from the solution gives it throws to go back to and replace.
  if each(false, true) {
    for TimedThrow { tick, throw } in mission.solution {
      for move in [
        Move.move_to(:seconds(tick / 120)),
        :choose(throw.slot),
        :aim(throw.aim),
        :throw,
      ] {
        model.follow(edit session, move)
      }
    }

    expect model.throws == mission.solution
  }

  for move in spelled_out(moves) {
    if not move.is_restart() { model.follow(edit session, move) }
  }
}

// The model is a second session that's never restarted: it's swapped for a new one, and back.
test "whatever the player does, a run that's brought back goes on as if it had never been left" (
  moves: List<Move>,
) {
  set_time_limit(120s)
  mission = missions[4]
  var session = Session(mission.setup)
  var model = copy session
  var left: (Session, Traces)? = none
  for number, move in spelled_out(moves) {
    match move {
      :restart | :show_me => {
        fresh = if move is :show_me { Session.guided(mission) } else { Session(mission.setup) }
        var traces = Traces()
        traces.news = "It was left at move {number}."
        session.restart(fresh, traces)
        if model.timeline.has_throws() { left = (model, traces) }
        model = fresh
      }
      :undo if left is some((run, traces)) => {
        expect session.undo() == traces
        model = run
        model.start_aiming()
        left = none
        expect session.is_aiming() == session.can_aim()
      }
      else => {
        _ = play(edit session, move)
        if play(edit model, move) { left = none }
      }
    }

    expect Session { ..session, set_aside: none } == model
    expect session.has_set_aside() == (left is not none)
    expect session.can_undo() == (left is not none or model.timeline.has_throws())
  }
}
