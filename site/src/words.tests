import ./rules/forecast { Track }
import ./rules/game { TimedThrow }
import ./rules/missions { missions }

const reading = Reading { speed: 120, degrees_off: 40 }

fn describe(outcome: Event?) -> (Text, Text) {
  forecast = Forecast { tracks: [Track { tool: :drill, place: :lost }], outcome }
  sentence = prediction(forecast, 0)
  expect prospect(forecast)
    == sentence.replace("With this throw, the drill is lost and", "If time runs on,")
  (sentence.replace("With this throw, the drill is lost and she ", ""), verdict(outcome))
}

// The status line and the label on her course promise that she gets home only if she does.
test describe {
  :ended(:home)                                => ("gets home.", "home")
  :ended(:drifted_away)                        => ("drifts away.", "adrift")
  :ended(:out_of_air)                          => ("runs out of air.", "out of air")
  :refused(:too_fast, reading)                 => ("arrives too fast at 1.20 m/s.", "too fast")
  :refused(:facing_away, reading)              => ("arrives facing 40° off the handle.", "40° off")
  :refused(:too_fast_and_facing_away, reading) => ("arrives too fast at 1.20 m/s and facing 40° off the handle.", "too fast")
  none                                         => ("is still adrift after 20 seconds.", "in 20 s")
}

type MissionIndex = Int where 0 <= it < 8

type Move =
  | throw
  | throw_and_wait
  | harder
  | next_tool
  | drift(ticks: u8)
  | wait
  | undo
  | move_to(fifths: u8)
  | previous_throw

test "whatever the player does, the notice says what the guide will do" (
  index: MissionIndex,
  moves: List<Move>,
) {
  set_time_limit(120s)
  solution = missions[index].solution
  var session = Session.guided(missions[index])
  var thrown = List<TimedThrow>()
  for move in moves {
    made = TimedThrow { tick: session.game().ticks, throw: session.plan }
    was_leading = session.guide() == :leading
    match move {
      :throw | :throw_and_wait => if session.throw() is not none { thrown.push(made) }
      :harder => session.set_aim(session.plan.aim.nudged(strength: 1))
      :next_tool => session.choose_next()
      :drift(ticks) => {
        session.stop_aiming()
        _ = session.advance(F64(ticks) / 120.0)
      }
      :wait => _ = session.advance(15.0)
      :undo => session.undo()
      :move_to(fifths) => {
        session.move_to(Int(fifths) * 24)
        thrown.retain(cue => cue.tick < Int(fifths) * 24)
      }
      :previous_throw => session.move_to_throw(session.timeline.previous_throw() else continue)
    }

    if move is :throw_and_wait { _ = session.advance(15.0) }
    has_undone = move is :undo | :previous_throw and thrown.pop() is not none
    has_moved = has_undone or move is :move_to(_)
    expect session.timeline.throws() == thrown and session.can_undo() == not thrown.is_empty()

    next = solution.get(thrown.size)
    has_strayed = thrown != solution[..min(thrown.size, solution.size)]
      or (next is some(missed) and missed.tick < session.game().ticks)

    // Moving Time never makes the guide let go.
    if move is :move_to(_) and was_leading { expect not has_strayed }

    said = notice(session) else ""
    expect said.contains("no stars") or said.contains("Restart to play for stars")
    expect said.contains("has let go") == has_strayed
    expect said.contains("Time stops") == (not has_strayed and next is not none)
    if next is some(cue) and not has_strayed and (has_moved or cue.tick > session.game().ticks) {
      expect_a_stop_at(cue, session)
    }
  }
}

fn expect_a_stop_at(cue: TimedThrow, now: Session) {
  var session = copy now
  if session.game().ticks < cue.tick { session.stop_aiming() }
  _ = session.advance(30.0)
  expect session.is_aiming()
    and TimedThrow { tick: session.game().ticks, throw: session.plan } == cue
}
