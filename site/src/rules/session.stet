// A game as it's played: time stands still while the player aims, it can be moved to any moment,
// and a throw or a restart can be taken back. This file has what a session is, and its parts have
// what the player can do to one.
import ./aim { Aim, Tool }
import ./astronaut { accounts_for }
import ./event { Event }
import ./forecast { Forecast }
import ./game { Game, Setup, Throw, TimedThrow }
import ./guide { Guide, Hold }
import ./laws
import ./missions { Mission }
import ./timeline { Replacing, Timeline, have_same_throws }
import ./traces { Traces }
import ./units { degrees_of, ticks_per_second }

part session/aiming, session/throwing, session/time, session/undo

// The run as it was just before a throw, and that throw.
type Checkpoint { timeline: Timeline, plan: Throw }
  claim @timeline.game.can_throw(@plan.slot)

// The whole of a run that a restart left, which Undo brings back.
type SetAside { session: Session, traces: Traces }

pub type Session {
  pub readonly timeline: Timeline,
  pub readonly plan: Throw,
  pub readonly is_stopped: Bool = false,
  guide: Guide? = none,
  // The tool that was chosen when time was moved. If it isn't in the bag, the plan's stands in.
  chosen: Int? = none,
  history: List<Checkpoint> = [],
  // The part of a tick that's left over from the last frame.
  spare_ticks: F64 = 0.0,
  set_aside: Frozen<SetAside>? = none,
}
  // Bringing a run back never costs the player a throw, since the next throw forgets that run.
  claim @set_aside is none or @history.is_empty()
  // The player is never left aiming a throw that can't be made, or with a tool and none aimed.
  claim if @is_stopped {
    @timeline.game.ending is none
      and (@timeline.game.astronaut.has_in_bag(@plan.slot) or is_bag_empty(@timeline.game))
  }
  claim is_sound(@timeline, @history.size, @guide is not none)
  claim every index in 0..@history.size {
    is_sound(@history[index].timeline, index, @guide is not none)
  }

// Undo has something to take back exactly when there's a throw, and a guided run has none ahead.
spec fn is_sound(timeline: Timeline, checkpoints: Int, is_guided: Bool) -> Bool {
  if is_guided {
    return timeline.ahead.is_empty() and timeline.passed.size == checkpoints
  }

  (timeline.passed.size + timeline.ahead.size == 0) == (checkpoints == 0)
}

spec fn is_bag_empty(game: Game) -> Bool {
  every slot in 0..game.setup.tools.size { not game.astronaut.has_in_bag(slot) }
}

// The game, all that can be undone and whether it earns stars are as they were.
spec fn is_same_run(now: Session, before: Session) -> Bool {
  identical(now.timeline, before.timeline)
    and identical(now.history, before.history)
    and identical(now.set_aside, before.set_aside)
    and identical(now.guide, before.guide)
}

// The first aim is the obvious one, straight away from the handle.
pub fn Session.new(setup: Setup) -> Session {
  claim identical(result.game().setup, setup) and not result.is_guided()
  claim result.history.is_empty() and result.set_aside is none

  direction = aim.nearest_direction(degrees_of(setup.start.position - setup.airlock.handle.point()))
  var session = Session {
    timeline: Timeline(setup),
    plan: Throw { slot: 0, aim: Aim { direction, strength: 50 } },
  }

  session.start_aiming()
  session
}

// A run that stops at each throw of the mission's solution, and aims it for the player.
pub fn Session.guided(mission: Mission) -> Session {
  claim identical(result.game().setup, mission.setup) and result.is_guided()
  claim result.history.is_empty() and result.set_aside is none

  var session = Session { ..Session(mission.setup), guide: Guide { solution: mission.solution } }
  session.follow_cue()
  session
}

pub fn Session.game(self) -> read Game { @timeline.game }
pub fn Session.is_aiming(self) -> Bool { @is_stopped and @can_throw(@plan.slot) }
pub fn Session.tool(self) -> Tool { @game().setup.tools[@plan.slot] }
pub fn Session.can_throw(self, slot: Int) -> Bool { @game().can_throw(slot) }

pub fn Session.can_aim(self) -> Bool {
  @game().setup.tools.size.any_below(slot => @can_throw(slot))
}

pub fn Session.is_guided(self) -> Bool { @guide is not none }
pub fn Session.hold(self) -> Hold? { @guide?.hold_on(@timeline) }

fn Session.next_cue(self) -> TimedThrow? {
  if @hold() is some(:leading(cue)) { cue } else { none }
}

// At the moment of the guide's next throw, this stops time and aims that.
fn Session.follow_cue(edit self) {
  claim is_same_run(self, old self)

  cue = @next_cue() else return
  if @game().ticks != cue.tick { return }
  @plan = cue.throw
  @chosen = none
  @is_stopped = true
}
