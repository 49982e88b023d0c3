// All that a player can do to a session, for the random tests. Each of those has its own model.
import ./aim { Aim }
import ./game { TimedThrow }
import ./session { Session }

// Some of these aren't in the mission, or in any.
pub type Slot = Int where -1 <= it <= 3

// A length of time. Round ones often meet a throw's moment.
pub type Span = ticks(u8) | tenths(u8) | seconds(Seconds)
pub type Seconds = Int where 0 <= it <= 51

pub fn Span.in_ticks(self) -> Size {
  match self {
    :ticks(count) => Int(count)
    :tenths(count) => Int(count) * 12
    :seconds(count) => count * 120
  }
}

pub type Move =
  | choose(Slot)
  | next_tool
  | aim(Aim)
  | harder
  | throw
  | replace
  | drift(Span)
  | wait
  | move_to(Span)
  | go_to_throw(u8)
  | previous_throw
  | next_throw
  | undo
  | restart
  | show_me
  // Each of these stands for a few of the others, which would seldom come together by chance.
  | aim_and_throw(Aim)
  | throw_and_wait
  | revise(number: u8, aim: Aim, other_tool: Bool)

pub fn Move.is_restart(self) -> Bool { self is :restart | :show_me }

pub fn spelled_out(moves: [Move]) -> List<Move> { moves.flat_map(parts_of) }

fn parts_of(move: Move) -> List<Move> {
  match move {
    :aim_and_throw(aim) => [:aim(aim), :throw]
    :throw_and_wait => [:throw, :wait]
    :revise(number, aim, true) => [:go_to_throw(number), :next_tool, :aim(aim), :replace]
    :revise(number, aim, false) => [:go_to_throw(number), :aim(aim), :replace]
    else => [move]
  }
}

// Which of the run's throws this move goes to, if it goes to one.
pub fn Move.throw_index(self, session: Session) -> Int? {
  count = session.timeline.throws().size
  match self {
    :go_to_throw(number) if count > 0 => Int(number) % count
    :previous_throw => session.timeline.previous_throw()
    :next_throw => session.timeline.next_throw()
    else => none
  }
}

// Returns true if the move threw a tool.
pub fn play(edit session: Session, move: Move) -> Bool {
  match move {
    :choose(slot) => session.choose(slot)
    :next_tool => session.choose_next()
    :aim(aim) => session.set_aim(aim)
    :harder => session.set_aim(session.plan.aim.nudged(strength: 1))
    :throw => return session.throw() is not none
    :replace => return session.throw(replacing: :the_one_due) is not none
    :drift(span) => {
      session.stop_aiming()
      _ = session.advance((F64(span.in_ticks()) + 0.0001) / 120.0)
    }
    // This leaves part of a tick over, as a frame does.
    :wait => _ = session.advance(15.0031)
    :move_to(span) => session.move_to(span.in_ticks())
    :go_to_throw(_) | :previous_throw | :next_throw => {
      if move.throw_index(session) is some(index) { session.move_to_throw(index) }
    }
    :undo => _ = session.undo()
    :restart | :show_me => panic("the test of restarts makes these itself")
    :aim_and_throw(_) | :throw_and_wait | :revise(..) => panic("it should have been spelled out")
  }

  false
}

pub fn is_aimed_at(session: Session, timed: TimedThrow) -> Bool {
  session.is_aiming() and session.game().ticks == timed.tick and session.plan == timed.throw
}
