import ./missions { missions }

fn first_mission() -> Session { Session(missions[0].setup) }

test "a mission opens with a throw aimed away from the handle" {
  session = first_mission()
  expect session.is_aiming()
  expect session.plan == Throw { slot: 0, aim: Aim { direction: 180, strength: 50 } }
}

test "time passes only while the player isn't aiming" {
  var session = first_mission()
  _ = session.advance(1.0)
  expect session.game().ticks == 0
  session.stop_aiming()
  _ = session.advance(1.0)
  expect session.game().ticks == 120
}

test "a throw ends the same way at any frame rate" {
  var smooth = first_mission()
  _ = smooth.throw()
  var jerky = copy smooth
  _ = jerky.advance(20.0)

  rate = each(24, 60, 144)
  for _ in 0..20 * rate { _ = smooth.advance(1.0 / F64(rate)) }
  expect smooth.game() == jerky.game() and smooth.game().ending == :home
}

test "throwing twice in a row throws just one tool" {
  var session = first_mission()
  expect session.throw() == :thrown(:hammer)
  expect session.throw() is none and session.throw_count() == 1
}

test "aiming moves on to the next tool, until the bag is empty" {
  var session = first_mission()
  for tool in missions[0].setup.tools {
    expect session.can_aim() and session.throw() == :thrown(tool)
    session.start_aiming()
  }

  expect not session.is_aiming() and not session.can_aim()
}

type Slot = Int where -1 <= it <= 3
type Move = choose(Slot) | aim(Aim) | throw | drift(tenths: u8) | undo

test "whatever the player does, undo puts back just what the last throw changed" (
  moves: List<Move>,
) {
  var session = first_mission()
  var before_throws = List<(Game, Throw)>()
  for move in moves {
    before: (Game, Throw) = (session.game(), session.plan)
    match move {
      :choose(slot) => session.choose(slot)
      :aim(wanted) => session.set_aim(wanted)
      :throw => if session.throw() is not none { before_throws.push(before) }
      :drift(tenths) => {
        session.stop_aiming()
        _ = session.advance(F64(tenths) / 10.0)
      }
      :undo => {
        session.undo()
        expect (session.game(), session.plan) == (before_throws.pop() else before)
      }
    }

    expect session.throw_count() == before_throws.size
  }
}

test "a guided run wins any mission with every tool, if the player just throws when it stops" {
  mission = each(missions)
  var session = Session.guided(mission)
  while session.game().ending is none {
    _ = session.throw()
    _ = session.advance(0.07)
  }

  expect session.game().ending == :home and session.throw_count() == mission.solution.size
  expect session.game().astronaut.carried_mass() == mission.setup.tool_mass()
}

test "the guide lets go if the player changes a throw, and picks up again once that's put right" {
  var session = Session.guided(missions[4])
  suggested = session.plan.aim
  session.set_aim(Aim { ..suggested, strength: 20 })
  _ = session.throw()
  _ = session.advance(5.0)
  expect not session.is_aiming()

  session.undo()
  session.set_aim(suggested)
  _ = session.throw()
  _ = session.advance(5.0)
  expect session.is_aiming() and session.plan == missions[4].solution[1].throw
}

type RunMove = next_tool | harder | throw | drift(tenths: u8) | undo | restart | show_me

// The model is a second session that's never restarted: it's swapped for a new one, and back.
test "whatever the player does, a run that's brought back goes on as if it had never been left" (
  moves: List<RunMove>,
) {
  set_time_limit(120s)
  mission = missions[4]
  var session = Session(mission.setup)
  var model = copy session
  var left: Session? = none
  for move in moves {
    match move {
      :restart | :show_me => {
        fresh = if move is :show_me { Session.guided(mission) } else { Session(mission.setup) }
        expect session.restart(fresh) == (model.throw_count() > 0)
        if model.throw_count() > 0 { left = model }
        model = fresh
      }
      :undo if left is some(run) => {
        session.undo()
        model = run
        model.start_aiming()
        left = none
        expect session.is_aiming() == session.can_aim()
      }
      else => {
        if move is :throw and model.is_aiming() { left = none }
        play(edit session, move)
        play(edit model, move)
      }
    }

    expect Session { ..session, set_aside: none } == model
    expect session.has_set_aside() == (left is not none)
    expect session.can_undo() == (left is not none or model.throw_count() > 0)
  }
}

fn play(edit session: Session, move: RunMove) {
  match move {
    :next_tool => session.choose_next()
    :harder => session.set_aim(session.plan.aim.nudged(strength: 1))
    :throw => _ = session.throw()
    :drift(tenths) => {
      session.stop_aiming()
      _ = session.advance(F64(tenths) / 10.0 + 0.003)
    }
    :undo => session.undo()
    :restart | :show_me => panic("the test makes these moves itself")
  }
}
