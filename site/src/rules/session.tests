import ./missions { missions }

fn first_mission() -> Session { Session(missions[0].setup) }

test "a mission opens with a throw aimed away from the handle" {
  session = first_mission()
  expect session.is_aiming()
  expect session.plan == Throw { slot: 0, aim: Aim { direction: 180, strength: 50 } }
}

test "time passes only while the player isn't aiming" {
  var session = first_mission()
  _ = session.advance(1.0)
  expect session.game().ticks == 0
  session.stop_aiming()
  _ = session.advance(1.0)
  expect session.game().ticks == 120
}

test "a throw ends the same way at any frame rate" {
  var smooth = first_mission()
  _ = smooth.throw()
  var jerky = copy smooth
  _ = jerky.advance(20.0)

  rate = each(24, 60, 144)
  for _ in 0..20 * rate { _ = smooth.advance(1.0 / F64(rate)) }
  expect smooth.game() == jerky.game() and smooth.game().ending == :home
}

test "throwing twice in a row throws just one tool" {
  var session = first_mission()
  expect session.throw() == :thrown(:hammer)
  expect session.throw() is none and session.timeline.throws().size == 1
}

test "aiming moves on to the next tool, until the bag is empty" {
  var session = first_mission()
  for tool in missions[0].setup.tools {
    expect session.can_aim() and session.throw() == :thrown(tool)
    session.start_aiming()
  }

  expect not session.is_aiming() and not session.can_aim()
}

type Slot = Int where -1 <= it <= 3
type Move = choose(Slot) | aim(Aim) | throw | drift(tenths: u8) | undo

test "whatever the player does, undo puts back just what the last throw changed" (
  moves: List<Move>,
) {
  var session = first_mission()
  var before_throws = List<(Game, Throw)>()
  for move in moves {
    before: (Game, Throw) = (session.game(), session.plan)
    match move {
      :choose(slot) => session.choose(slot)
      :aim(wanted) => session.set_aim(wanted)
      :throw => if session.throw() is not none { before_throws.push(before) }
      :drift(tenths) => {
        session.stop_aiming()
        _ = session.advance(F64(tenths) / 10.0)
      }
      :undo => {
        session.undo()
        expect (session.game(), session.plan) == (before_throws.pop() else before)
      }
    }

    expect session.timeline.throws().size == before_throws.size
  }
}

test "a guided run wins any mission with every tool, if the player just throws when it stops" {
  mission = each(missions)
  var session = Session.guided(mission)
  while session.game().ending is none {
    _ = session.throw()
    _ = session.advance(0.07)
  }

  expect session.game().ending == :home and session.timeline.throws().size == mission.solution.size
  expect session.game().astronaut.carried_mass() == mission.setup.tool_mass()
}

test "the guide lets go if the player changes a throw, and picks up again once that's put right" {
  var session = Session.guided(missions[4])
  suggested = session.plan.aim
  session.set_aim(Aim { ..suggested, strength: 20 })
  _ = session.throw()
  _ = session.advance(5.0)
  expect not session.is_aiming()

  session.undo()
  session.set_aim(suggested)
  _ = session.throw()
  _ = session.advance(5.0)
  expect session.is_aiming() and session.plan == missions[4].solution[1].throw
}

type RunMove =
  | next_tool
  | harder
  | throw
  | drift(tenths: u8)
  | move_to(tenths: u8)
  | undo
  | restart
  | show_me

// The model is a second session that's never restarted: it's swapped for a new one, and back.
test "whatever the player does, a run that's brought back goes on as if it had never been left" (
  moves: List<RunMove>,
) {
  set_time_limit(120s)
  mission = missions[4]
  var session = Session(mission.setup)
  var model = copy session
  var left: Session? = none
  for move in moves {
    match move {
      :restart | :show_me => {
        fresh = if move is :show_me { Session.guided(mission) } else { Session(mission.setup) }
        expect session.restart(fresh) == (model.timeline.has_throws())
        if model.timeline.has_throws() { left = model }
        model = fresh
      }
      :undo if left is some(run) => {
        session.undo()
        model = run
        model.start_aiming()
        left = none
        expect session.is_aiming() == session.can_aim()
      }
      else => {
        if move is :throw and model.is_aiming() { left = none }
        play(edit session, move)
        play(edit model, move)
      }
    }

    expect Session { ..session, set_aside: none } == model
    expect session.has_set_aside() == (left is not none)
    expect session.can_undo() == (left is not none or model.timeline.has_throws())
  }
}

fn play(edit session: Session, move: RunMove) {
  match move {
    :next_tool => session.choose_next()
    :harder => session.set_aim(session.plan.aim.nudged(strength: 1))
    :throw => _ = session.throw()
    :drift(tenths) => {
      session.stop_aiming()
      _ = session.advance(F64(tenths) / 10.0 + 0.003)
    }
    :move_to(tenths) => session.move_to(Int(tenths) * 12)
    :undo => session.undo()
    :restart | :show_me => panic("the test makes these moves itself")
  }
}

// Mission 5's wrench is thrown at once, and is in flight at 0.5 s and back by 4 s.
fn with_wrench_thrown() -> Session {
  var session = Session(missions[4].setup)
  session.choose(2)
  session.set_aim(missions[4].solution[0].throw.aim)
  _ = session.throw()
  session
}

test "a tool stands in for the chosen one until that's back, whatever is done to the aim or to time" {
  var session = with_wrench_thrown()
  session.move_to(60)
  expect session.is_aiming() and session.tool() == :hammer
  session.set_aim(session.plan.aim.nudged(strength: 1))
  session.stop_aiming()
  session.start_aiming()
  expect session.tool() == :hammer
  if each(true, false) {
    session.move_to(480)
  } else {
    session.stop_aiming()
    _ = session.advance(3.5)
    session.start_aiming()
  }

  expect session.plan == Throw { slot: 2, aim: Aim { direction: 180, strength: 66 } }
}

test "choosing the tool that stands in keeps it" {
  var session = with_wrench_thrown()
  session.move_to(60)
  session.choose(0)
  session.move_to(480)
  expect session.tool() == :hammer
}

test "without a move in time, the next tool stays chosen once it has been aimed" {
  var session = with_wrench_thrown()
  session.start_aiming()
  session.stop_aiming()
  _ = session.advance(4.0)
  session.start_aiming()
  expect session.can_throw(2) and session.tool() == :hammer
}

test "time stays stopped with an empty bag, even if the run is set aside and brought back" {
  var session = Session(missions[5].setup)
  _ = session.throw()
  session.move_to(12)
  expect session.restart(Session(missions[5].setup))
  session.undo()
  session.choose_next()
  expect session.advance(1.0).is_empty() and session.game().ticks == 12
  expect session.is_stopped and not session.is_aiming() and session.throw() is none
}

type MissionIndex = Int where 0 <= it < 8

type TimeMove =
  | throw(Aim)
  | next_tool
  | drift(ticks: u8)
  | move_to(tenths: u8)
  | previous_throw
  | next_throw
  | undo

// The model is a list of throws, and a list of what that was before each new one.
test "whatever the player does, only a new throw and Undo change a run's throws" (
  index: MissionIndex,
  moves: List<TimeMove>,
) {
  set_time_limit(120s)
  var session = Session(missions[index].setup)
  var throws = List<TimedThrow>()
  var before_each = List<List<TimedThrow>>()
  for move in moves {
    (now, passed, aimed) = (session.game().ticks, session.timeline.passed.size, session.plan.aim)
    match move {
      :throw(aim) => {
        session.set_aim(aim)
        timed = TimedThrow { tick: now, throw: session.plan }
        if session.throw() is none { continue }
        before_each.push(throws)
        throws.truncate(passed)
        throws.push(timed)
      }
      :next_tool => session.choose_next()
      :drift(ticks) => {
        session.stop_aiming()
        _ = session.advance((F64(ticks) + 0.0001) / 120.0)
        expect session.game().ticks == now + ticks or session.game().ending is not none
      }
      :move_to(tenths) => {
        session.move_to(Int(tenths) * 12)
        expect session.timeline.passed == throws.filter(timed => timed.tick < Int(tenths) * 12)
        expect session.plan.aim == aimed and session.is_aiming() == session.can_aim()
      }
      :previous_throw | :next_throw => {
        timeline = session.timeline
        found = if move is :next_throw { timeline.next_throw() } else { timeline.previous_throw() }
        number = found else continue
        session.move_to_throw(number)
        expect is_aimed_at(session, throws[number])
      }
      :undo => {
        newest = copy throws.last() else continue
        session.undo()
        expect is_aimed_at(session, newest)
        throws = before_each.pop() else panic("each throw has a list from before it")
      }
    }

    expect session.timeline.throws() == throws and session.can_undo() == not throws.is_empty()
  }
}

fn is_aimed_at(session: Session, timed: TimedThrow) -> Bool {
  session.is_aiming() and session.game().ticks == timed.tick and session.plan == timed.throw
}

fn with_throws(setup: Setup, throws: [TimedThrow]) -> Session {
  var session = Session(setup)
  for timed in throws {
    if timed.tick > session.game().ticks { session.move_to(timed.tick) }
    session.choose(timed.throw.slot)
    session.set_aim(timed.throw.aim)
    expect session.throw() is not none
  }

  session
}

test "of the throws that share a moment, the next to be made is the one that's replaced" {
  aim = Aim { direction: 180, strength: 20 }
  var throws = [0, 1, 2].map(slot => TimedThrow { tick: 7, throw: Throw { slot, aim } })
  var session = with_throws(missions[4].setup, throws)
  index = each(0, 1, 2)
  if index == 0 { session.move_to(7) } else { session.move_to_throw(index) }
  session.choose(index)
  session.set_aim(aim.nudged(strength: 1))
  expect session.replace_throw() == :thrown(missions[4].setup.tools[index])
  throws[index].throw.aim.strength = 21
  expect session.timeline.ahead == throws[index + 1..] and not session.can_replace_throw()
  _ = session.advance(0.1)
  expect session.timeline.passed == throws and session.timeline.skipped.is_empty()
}

test "a replay that's stopped at a throw's very moment can replace it" {
  var session = with_throws(missions[4].setup, missions[4].solution)
  session.move_to(479)
  session.stop_aiming()
  _ = session.advance(1.001 / 120.0)
  expect session.game().ticks == 480 and session.replace_throw() is none
  session.start_aiming()
  expect session.replace_throw() == :thrown(:wrench)
}

type Revision =
  | replace(number: u8, aim: Aim, other_tool: Bool)
  | replace_here
  | throw
  | drift(ticks: u8)
  | move_to(seconds: u8)
  | undo

// The model is a list of throws, and for each new one, that throw and what the list was before it.
test "whatever the player does, a replacement changes one throw, and Undo changes it back" (
  index: MissionIndex,
  moves: List<Revision>,
) {
  set_time_limit(120s)
  var throws = copy missions[index].solution
  var session = with_throws(missions[index].setup, throws)
  var undone = List.filled_by(throws.size, count => (throws[count], throws[..count].list()))
  for move in moves {
    if move is :replace(number, aim, other_tool) and not throws.is_empty() {
      session.move_to_throw(Int(number) % throws.size)
      if other_tool { session.choose_next() }
      session.set_aim(aim)
    }

    before = copy session
    passed = before.timeline.passed.size
    timed = TimedThrow { tick: before.game().ticks, throw: before.plan }
    match move {
      :replace(..) | :replace_here => {
        is_due = before.is_stopped and throws.get(passed)?.tick == timed.tick and before.can_aim()
        expect session.can_replace_throw() == is_due
        expect (session.replace_throw() is not none) == is_due
        if not is_due {
          expect session == before
          continue
        }

        expect not session.is_stopped
        undone.push((timed, throws))
        throws[passed] = timed
      }
      :throw => {
        if session.throw() is none { continue }
        undone.push((timed, throws))
        throws = throws[..passed] + [timed]
      }
      :drift(ticks) => {
        session.stop_aiming()
        _ = session.advance(F64(ticks) / 120.0)
      }
      :move_to(seconds) => session.move_to(Int(seconds) % 32 * 120)
      :undo => {
        (newest, earlier) = undone.pop() else continue
        session.undo()
        expect is_aimed_at(session, newest)
        throws = earlier
      }
    }

    expect session.timeline.throws() == throws
  }
}
