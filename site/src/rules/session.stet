// A game as it's played: time stands still while the player aims, it can be moved to any moment,
// and a throw or a restart can be taken back.
import ./aim { Aim, Tool }
import ./astronaut { accounts_for }
import ./event { Event }
import ./forecast { Forecast }
import ./game { Game, Setup, Throw, TimedThrow }
import ./guide { Guide, Hold }
import ./laws
import ./missions { Mission }
import ./timeline { Replacing, Timeline, have_same_throws }
import ./units { degrees_of, ticks_per_second }

// The run as it was just before a throw, and that throw.
type Checkpoint { timeline: Timeline, plan: Throw }
  claim @timeline.game.can_throw(@plan.slot)

pub type Session {
  pub readonly timeline: Timeline,
  pub readonly plan: Throw,
  pub readonly is_stopped: Bool = false,
  guide: Guide? = none,
  // The tool that was chosen when time was moved. If it isn't in the bag, the plan's stands in.
  chosen: Int? = none,
  history: List<Checkpoint> = [],
  // The part of a tick that's left over from the last frame.
  spare_ticks: F64 = 0.0,
  // The run that a restart left, which Undo brings back.
  set_aside: Frozen<Session>? = none,
}
  // Bringing a run back never costs the player a throw, since the next throw forgets that run.
  claim @set_aside is none or @history.is_empty()
  // The player is never left aiming a throw that can't be made, or with a tool and none aimed.
  claim if @is_stopped {
    @timeline.game.ending is none
      and (@timeline.game.astronaut.has_in_bag(@plan.slot) or is_bag_empty(@timeline.game))
  }
  claim is_sound(@timeline, @history.size, @guide is not none)
  claim every index in 0..@history.size {
    is_sound(@history[index].timeline, index, @guide is not none)
  }

// Undo has something to take back exactly when there's a throw, and a guided run has none ahead.
spec fn is_sound(timeline: Timeline, checkpoints: Int, is_guided: Bool) -> Bool {
  if is_guided {
    return timeline.ahead.is_empty() and timeline.passed.size == checkpoints
  }

  (timeline.passed.size + timeline.ahead.size == 0) == (checkpoints == 0)
}

spec fn is_bag_empty(game: Game) -> Bool {
  every slot in 0..game.setup.tools.size { not game.astronaut.has_in_bag(slot) }
}

// The game, all that can be undone and whether it earns stars are as they were.
spec fn is_same_run(now: Session, before: Session) -> Bool {
  identical(now.timeline, before.timeline)
    and identical(now.history, before.history)
    and identical(now.set_aside, before.set_aside)
    and identical(now.guide, before.guide)
}

// The first aim is the obvious one, straight away from the handle.
pub fn Session.new(setup: Setup) -> Session {
  claim identical(result.game().setup, setup) and not result.is_guided()
  claim result.history.is_empty() and result.set_aside is none

  direction = aim.nearest_direction(degrees_of(setup.start.position - setup.airlock.handle.point()))
  var session = Session {
    timeline: Timeline(setup),
    plan: Throw { slot: 0, aim: Aim { direction, strength: 50 } },
  }

  session.start_aiming()
  session
}

// A run that stops at each throw of the mission's solution, and aims it for the player.
pub fn Session.guided(mission: Mission) -> Session {
  claim identical(result.game().setup, mission.setup) and result.is_guided()
  claim result.history.is_empty() and result.set_aside is none

  var session = Session { ..Session(mission.setup), guide: Guide { solution: mission.solution } }
  session.follow_cue()
  session
}

// Starts over with `fresh`. Returns true if that sets this run aside, as it does if it has a throw,
// made or ahead.
pub fn Session.restart(edit self, take fresh: Session) -> Bool {
  require not fresh.timeline.has_throws()
  claim result == old @timeline.has_throws()
  claim identical(self, Session { ..fresh, set_aside: @set_aside })
  claim if result {
    @set_aside is some(run) and identical(run.value, old self)
  } else {
    identical(@set_aside, old @set_aside)
  }

  left = replace(edit self, fresh)
  has_thrown = left.timeline.has_throws()
  @set_aside = if has_thrown { some(Frozen.of(left)) } else { left.set_aside }
  has_thrown
}

pub fn Session.is_guided(self) -> Bool { @guide is not none }
pub fn Session.hold(self) -> Hold? { @guide?.hold_on(@timeline) }

fn Session.next_cue(self) -> TimedThrow? {
  if @hold() is some(:leading(cue)) { cue } else { none }
}

// At the moment of the guide's next throw, this stops time and aims that.
fn Session.follow_cue(edit self) {
  claim is_same_run(self, old self)

  cue = @next_cue() else return
  if @game().ticks != cue.tick { return }
  @plan = cue.throw
  @chosen = none
  @is_stopped = true
}

pub fn Session.game(self) -> read Game { @timeline.game }
pub fn Session.is_aiming(self) -> Bool { @is_stopped and @can_throw(@plan.slot) }
pub fn Session.tool(self) -> Tool { @game().setup.tools[@plan.slot] }
pub fn Session.has_set_aside(self) -> Bool { @set_aside is not none }
pub fn Session.can_undo(self) -> Bool { @has_set_aside() or @timeline.has_throws() }

pub fn Session.can_throw(self, slot: Int) -> Bool { @game().can_throw(slot) }

pub fn Session.can_aim(self) -> Bool {
  @game().setup.tools.size.any_below(slot => @can_throw(slot))
}

// While time is stopped, this is what the throw that's aimed would do, or with an empty bag what
// letting time run would.
pub fn Session.forecast(self) -> Forecast? {
  if not @is_stopped { return none }
  var run = copy @timeline
  if @is_aiming() { run.throw(@plan) }
  Forecast(run)
}

// Stops time to aim this tool, if it can be thrown.
pub fn Session.choose(edit self, slot: Int) {
  claim is_same_run(self, old self)
  claim if @can_throw(slot) { @is_aiming() and @plan == Throw { slot, aim: old @plan.aim } }

  if not @can_throw(slot) { return }
  @plan.slot = slot
  @chosen = none
  @is_stopped = true
}

// Aims the next tool that's in the bag, going round to the first after the last.
pub fn Session.choose_next(edit self) {
  claim is_same_run(self, old self)
  claim @is_aiming() == @can_aim()

  @choose(@first_to_throw(@plan.slot + 1) else return)
}

// The first tool from this slot on that can be thrown, going round to the first after the last.
fn Session.first_to_throw(self, from: Int) -> Int? {
  claim if result is some(slot) { @can_throw(slot) } else { not @can_aim() }
  claim if @can_throw(from) { result == from }

  for first in [from, 0] {
    for slot in first..@game().setup.tools.size {
      if @can_throw(slot) { return slot }
    }
  }

  none
}

// Aims the tool that was last chosen, or else the next that's in the bag.
pub fn Session.start_aiming(edit self) {
  claim is_same_run(self, old self)

  @plan.slot = @first_to_throw(@plan.slot) else return
  @is_stopped = true
}

pub fn Session.stop_aiming(edit self) {
  claim is_same_run(self, old self) and not @is_stopped

  @is_stopped = false
  if @chosen is some(slot) { @plan.slot = slot }
}

pub fn Session.set_aim(edit self, wanted: Aim) {
  claim is_same_run(self, old self)
  claim if @can_throw(old @plan.slot) {
    @is_aiming() and @plan == Throw { slot: old @plan.slot, aim: wanted }
  }

  @start_aiming()
  if @is_aiming() { @plan.aim = wanted }
}

pub fn Session.can_replace_throw(self) -> Bool {
  claim result
    == (@is_stopped and @can_aim() and @timeline.ahead.any(timed => timed.tick == @game().ticks))
  claim not (result and @is_guided())

  @is_aiming() and @timeline.is_at_throw()
}

// Makes the throw that's aimed, and lets time run.
pub fn Session.throw(edit self, replacing: Replacing = :all_ahead) -> Event? {
  spec aimed = TimedThrow { tick: old @game().ticks, throw: old @plan }
  claim (result is not none)
    == if replacing == :all_ahead { old @is_aiming() } else { old @can_replace_throw() }
  claim before Game.throw(_, thrown) { thrown == old @plan }
  claim if result is none {
    identical(self, old self)
  } else {
    laws.has_thrown(@game().astronaut, old @game().astronaut, old @plan.slot)
      and identical(@game().setup, old @game().setup)
      and @game().ticks == old @game().ticks
      and @timeline.passed == old @timeline.passed + [aimed]
      and identical(@guide, old @guide)
      and not @is_stopped
      and @set_aside is none
      and identical(
        @history,
        old @history + [Checkpoint { timeline: old @timeline, plan: old @plan }],
      )
  }

  // A replacement keeps the later throws ahead, and any other throw drops them.
  claim if result is not none {
    if replacing == :all_ahead {
      @timeline.ahead.is_empty()
    } else {
      @timeline.ahead == (old @timeline.ahead)[1..]
    }
  }

  // The guide keeps hold after its own next throw, and after no other.
  claim if @is_guided() and result is not none {
    (@hold() != :let_go) == (old @next_cue() == aimed)
  }

  is_allowed = if replacing == :all_ahead { @is_aiming() } else { @can_replace_throw() }
  if not is_allowed { return none }
  @set_aside = none
  @history.push(Checkpoint { timeline: @timeline, plan: @plan })
  @is_stopped = false
  @chosen = none
  @timeline.throw(@plan, replacing: replacing)
  :thrown(@tool())
}

// Brings back the run that was set aside, or else goes back to the moment of the last throw. That
// throw is aimed and ready to adjust, unless the guide had its own for that moment, and the throws
// that it dropped or replaced are ahead again.
pub fn Session.undo(edit self) {
  claim if old @set_aside is some(run) {
    is_brought_back(self, run.value)
  } else if (old @history).last() is some(last) {
    identical(@timeline, last.timeline)
      and identical(@guide, old @guide)
      and @plan == plan_after_undo(last, @guide)
      and @is_aiming()
      and identical(old @history, @history + [last])
  } else {
    identical(self, old self)
  }

  if @set_aside.take() is some(run) {
    self = run.into_owned()
    return @start_aiming()
  }

  checkpoint = @history.pop() else return
  @is_stopped = false
  @timeline = checkpoint.timeline
  @plan = checkpoint.plan
  @chosen = none
  @start_aiming()
  @follow_cue()
}

// Trying a replacement never costs the player a throw, wherever Time is moved to before Undo.
pub proof fn undo_takes_back_a_replacement(before: Session, tick: Size?) {
  require before.can_replace_throw()

  claim if replaced_and_undone(before, tick) returns now {
    identical(now.timeline, before.timeline)
      and identical(now.history, before.history)
      and now.is_aiming()
      and now.plan == before.plan
  }
}

fn replaced_and_undone(take session: Session, tick: Size?) -> Session {
  _ = session.throw(replacing: :the_one_due)
  if tick is some(moment) { session.move_to(moment) }
  session.undo()
  session
}

// It's the same in every way, except that time is stopped if she has a tool to aim. That's the tool
// that was chosen, if it's in the bag.
spec fn is_brought_back(now: Session, run: Session) -> Bool {
  identical(now, Session { ..run, plan: now.plan, is_stopped: now.is_stopped })
    and now.is_aiming() == run.can_aim()
    and now.is_stopped == (run.is_stopped or run.can_aim())
    and now.plan.aim == run.plan.aim
    and (now.plan.slot == run.plan.slot or not run.can_throw(run.plan.slot))
}

spec fn plan_after_undo(last: Checkpoint, guide: Guide?) -> Throw {
  match guide?.hold_on(last.timeline) {
    some(:leading(cue)) if cue.tick == last.timeline.game.ticks => cue.throw
    else => last.plan
  }
}

pub fn Session.advance(edit self, seconds: F64) -> List<Event> {
  claim if old @is_stopped { identical(self, old self) }
  claim have_same_throws(@timeline, old @timeline)
  claim identical(@history, old @history) and identical(@guide, old @guide)
  claim identical(@game().setup, old @game().setup) and identical(@set_aside, old @set_aside)
  claim accounts_for(@game().astronaut.items, old @game().astronaut.items)

  // Replaying a throw may set her spinning too, and it conserves momentum as any throw does.
  claim if @timeline.passed.size == old @timeline.passed.size {
    laws.keeps_motion(@game().astronaut, old @game().astronaut, result)
  }

  claim if laws.is_isolated(result) {
    laws.have_same_momentum(@game().astronaut, old @game().astronaut)
  }

  claim result.has(:ended(:home)) == (old @game().ending is none and @game().ending == :home)

  // Time never runs past a throw that the guide still promises. It stops there, with that aimed.
  claim if @game().ticks != old @game().ticks and @next_cue() is some(cue) {
    @game().ticks < cue.tick or (@game().ticks == cue.tick and @is_aiming() and @plan == cue.throw)
  }

  var events = List<Event>()
  if @is_stopped { return events }
  @spare_ticks += seconds * F64(ticks_per_second)
  while @spare_ticks >= 1.0 and not @is_stopped {
    if not @timeline.is_at_throw() { @spare_ticks -= 1.0 }
    events.append(@timeline.step())
    @follow_cue()
  }

  events
}

// Stops time at that moment, or as near to it as the run's end and the guide allow.
pub fn Session.move_to(edit self, tick: Size) {
  spec goal = if old @next_cue() is some(cue) { min(tick, cue.tick) } else { tick }
  claim @game().ticks == goal or (@game().ticks < goal and @game().ending is not none)
  claim has_only_moved(self, old self)
  claim @timeline.passed.all(timed => timed.tick < goal)

  // The aim stays, and so does the chosen tool if it's in the bag, unless the guide sets its own.
  claim if @next_cue() is some(cue) and cue.tick == @game().ticks {
    @is_aiming() and @plan == cue.throw
  } else {
    slot = old @chosen else old @plan.slot
    @plan.aim == old @plan.aim and @chosen == slot and (@plan.slot == slot or not @can_throw(slot))
  }

  var moved = @timeline
  moved.go_to(if @next_cue() is some(cue) { min(tick, cue.tick) } else { tick })
  @stop_at(moved, Throw { ..@plan, slot: @chosen else @plan.slot })
}

// Stops time just before one of the run's throws, with its tool and aim set.
pub fn Session.move_to_throw(edit self, index: Int) {
  claim has_only_moved(self, old self)

  var moved = @timeline
  throw = moved.go_to_throw(index)
  @stop_at(moved, throw)
}

// Time is stopped, and no throw has been added, dropped or altered, nor anything that Undo would
// bring back. A guided run is still one, and has only lost the throws that it went back before.
spec fn has_only_moved(now: Session, before: Session) -> Bool {
  now.is_stopped == (now.game().ending is none)
    and identical(now.guide, before.guide)
    and identical(now.set_aside, before.set_aside)
    and if now.is_guided() {
      now.timeline.ahead.is_empty()
        and now.timeline.passed.is_prefix_of(before.timeline.passed)
        and before.timeline.passed[now.timeline.passed.size..].all(
          timed => timed.tick >= now.game().ticks
        )
    } else {
      have_same_throws(now.timeline, before.timeline) and identical(now.history, before.history)
    }
}

// Stops time where `moved` has got to, and aims `wanted` or a tool that stands in for it.
fn Session.stop_at(edit self, take moved: Timeline, wanted: Throw) {
  proved require have_same_throws(moved, @timeline)

  @is_stopped = false
  @spare_ticks = 0.0
  if @is_guided() {
    moved.drop_ahead()
    @history.truncate(moved.passed.size)
  }

  @timeline = moved
  @chosen = wanted.slot
  @plan = Throw { ..wanted, slot: @first_to_throw(wanted.slot) else wanted.slot }
  @is_stopped = @game().ending is none
  @follow_cue()
}
