import ../words
import ./aim { Aim }
import ./missions { MissionIndex, missions }
import ./moves { Move, is_aimed_at, play, spelled_out }
import ./session { Session }

test "a guided run wins any mission with every tool, if the player just throws when it stops" {
  mission = each(missions)
  var session = Session.guided(mission)
  while session.game().ending is none {
    _ = session.throw()
    _ = session.advance(0.07)
  }

  expect session.game().ending == :home and session.timeline.throws().size == mission.solution.size
  expect session.game().astronaut.carried_mass() == mission.setup.tool_mass()
}

test "the guide lets go if the player changes a throw, and picks up again once that's put right" {
  var session = Session.guided(missions[4])
  suggested = session.plan.aim
  session.set_aim(Aim { ..suggested, strength: 20 })
  _ = session.throw()
  _ = session.advance(5.0)
  expect not session.is_aiming()

  _ = session.undo()
  session.set_aim(suggested)
  _ = session.throw()
  _ = session.advance(5.0)
  expect session.is_aiming() and session.plan == missions[4].solution[1].throw
}

type ThrowCount = Int where 0 <= it <= 4

// The model is a list of the player's throws. It works out the guide's hold for itself, and mustn't
// call hold_on to do so. Following the guide at first reaches its later throws.
test "whatever the player does, the notice says what the guide will do" (
  index: MissionIndex,
  followed: ThrowCount,
  moves: List<Move>,
) {
  set_time_limit(120s)
  solution = missions[index].solution
  var session = Session.guided(missions[index])
  var thrown = List<TimedThrow>()
  opening = List.filled(each(0, followed), Move.throw_and_wait)
  for move in spelled_out(opening + moves.filter(move => not move.is_restart())) {
    aimed = TimedThrow { tick: session.game().ticks, throw: session.plan }
    was_leading = session.hold() is some(:leading(_))
    if play(edit session, move) { thrown.push(aimed) }
    count = thrown.size
    match move {
      :undo | :previous_throw => _ = thrown.pop()
      :go_to_throw(number) => if count > 0 { thrown.truncate(Int(number) % count) }
      :move_to(span) => thrown.retain(timed => timed.tick < span.in_ticks())
      else => {}
    }

    has_moved = thrown.size < count or move is :move_to(_)
    expect session.timeline.throws() == thrown and session.can_undo() == not thrown.is_empty()

    next = solution.get(thrown.size)
    has_strayed = thrown != solution[..min(thrown.size, solution.size)]
      or (next is some(missed) and missed.tick < session.game().ticks)

    // Moving Time never makes the guide let go.
    if move is :move_to(_) and was_leading { expect not has_strayed }

    said = words.notice(session) else ""
    expect said.contains("no stars") or said.contains("Restart to play for stars")
    expect said.contains("has let go") == has_strayed
    expect said.contains("Time stops") == (not has_strayed and next is not none)
    if next is some(cue) and not has_strayed and (has_moved or cue.tick > session.game().ticks) {
      expect_a_stop_at(cue, session)
    }
  }
}

fn expect_a_stop_at(cue: TimedThrow, now: Session) {
  var session = copy now
  if session.game().ticks < cue.tick { session.stop_aiming() }
  _ = session.advance(30.0)
  expect is_aimed_at(session, cue)
}
