// A game as it's played: time stands still while the player aims, and a throw can be taken back.
import ./aim { Aim, Tool }
import ./astronaut { accounts_for }
import ./event { Event }
import ./game { Game, Setup, Throw }
import ./laws
import ./missions { Cue, Mission }
import ./units { degrees_of, ticks_per_second }

// The game as it was just before a throw, and that throw.
type Checkpoint { game: Game, plan: Throw, cues: List<Cue>? }
  claim @game.ending is none and @game.astronaut.has_in_bag(@plan.slot)

// A guide leads until the player has made all of its throws, or has strayed.
pub type Guide = absent | leading | finished | let_go

pub type Session {
  pub readonly game: Game,
  pub readonly plan: Throw,
  pub readonly is_aiming: Bool = false,
  pub readonly is_guided: Bool = false,
  // The throws that the guide has still to set up, or none if no guide has hold of the run.
  cues: List<Cue>? = none,
  history: List<Checkpoint> = [],
  // The part of a tick that's left over from the last frame.
  spare_ticks: F64 = 0.0,
}
  // The player is never left aiming a throw that can't be made.
  claim if @is_aiming {
    @game.ending is none and @game.astronaut.has_in_bag(@plan.slot)
  }

// The game, the throws that can be undone and whether it earns stars are all as they were.
spec fn is_same_run(now: Session, before: Session) -> Bool {
  identical(now.game, before.game)
    and identical(now.history, before.history)
    and now.is_guided == before.is_guided
}

// The first aim is the obvious one, straight away from the handle.
pub fn Session.new(setup: Setup) -> Session {
  claim identical(result.game.setup, setup) and not result.is_guided

  direction = aim.nearest_direction(degrees_of(setup.start.position - setup.airlock.handle.point()))
  var session = Session {
    game: Game(setup),
    plan: Throw { slot: 0, aim: Aim { direction, strength: 50 } },
  }

  session.start_aiming()
  session
}

// A run that stops at each throw of the mission's solution, and aims it for the player.
pub fn Session.guided(mission: Mission) -> Session {
  claim identical(result.game.setup, mission.setup) and result.is_guided

  var session = Session { ..Session(mission.setup), is_guided: true, cues: mission.solution }
  session.follow_cue()
  session
}

pub fn Session.guide(self) -> Guide {
  if not @is_guided { return :absent }
  cues = @cues else return :let_go
  if cues.is_empty() { :finished } else { :leading }
}

fn Session.next_cue(self) -> Cue? { (try @cues).first() }

fn Session.follow_cue(edit self) {
  claim is_same_run(self, old self)

  cue = @next_cue() else return
  if @game.ticks < cue.tick { return }
  if @game.ticks == cue.tick and @can_throw(cue.throw.slot) {
    @plan = cue.throw
    @is_aiming = true
  } else {
    @cues = none
  }
}

pub fn Session.tool(self) -> Tool { @game.setup.tools[@plan.slot] }
pub fn Session.throw_count(self) -> Int { @history.size }

pub fn Session.can_throw(self, slot: Int) -> Bool {
  @game.ending is none and @game.astronaut.has_in_bag(slot)
}

pub fn Session.can_aim(self) -> Bool { @game.setup.tools.size.any_below(slot => @can_throw(slot)) }

// Stops time to aim this tool, if it can be thrown.
pub fn Session.choose(edit self, slot: Int) {
  claim is_same_run(self, old self)
  claim if @can_throw(slot) { @is_aiming and @plan == Throw { slot, aim: old @plan.aim } }

  if not @can_throw(slot) { return }
  @plan.slot = slot
  @is_aiming = true
}

// Aims the next tool that's in the bag, going round to the first after the last.
pub fn Session.choose_next(edit self) {
  claim is_same_run(self, old self)

  count = @game.setup.tools.size
  for step in 1..=count {
    slot = (@plan.slot + step) % count
    if @can_throw(slot) { return @choose(slot) }
  }
}

// Aims the tool that was last chosen, or else the next that's in the bag.
pub fn Session.start_aiming(edit self) {
  claim is_same_run(self, old self)

  @choose(@plan.slot)
  if not @is_aiming { @choose_next() }
}

pub fn Session.stop_aiming(edit self) {
  claim is_same_run(self, old self) and not @is_aiming

  @is_aiming = false
}

pub fn Session.set_aim(edit self, wanted: Aim) {
  claim is_same_run(self, old self)
  claim if @can_throw(old @plan.slot) {
    @is_aiming and @plan == Throw { slot: old @plan.slot, aim: wanted }
  }

  @start_aiming()
  if @is_aiming { @plan.aim = wanted }
}

pub fn Session.throw(edit self) -> Event? {
  claim (result is not none) == old @is_aiming and @is_guided == old @is_guided
  claim before Game.throw(_, thrown) { thrown == old @plan }
  claim if result is none {
    identical(self, old self)
  } else {
    laws.has_thrown(@game.astronaut, old @game.astronaut, old @plan.slot)
      and identical(
        @history,
        old @history + [Checkpoint { game: old @game, plan: old @plan, cues: old @cues }],
      )
  }

  // The guide keeps hold after its own next throw, and after no other.
  claim if @is_guided and result is not none {
    (@guide() != :let_go) == (old @next_cue() == Cue { tick: old @game.ticks, throw: old @plan })
  }

  if not @is_aiming { return none }
  @history.push(Checkpoint { game: @game, plan: @plan, cues: @cues })
  is_on_cue = @next_cue() == Cue { tick: @game.ticks, throw: @plan }
  if is_on_cue and edit @cues is some(cues) { _ = cues.remove(0) } else { @cues = none }
  @is_aiming = false
  _ = @game.throw(@plan)
  :thrown(@tool())
}

// Goes back to the moment of the last throw, with that throw aimed and ready to adjust. If the
// guide had a throw for that moment, its throw is aimed instead.
pub fn Session.undo(edit self) {
  claim @is_guided == old @is_guided
  claim if (old @history).last() is some(last) {
    identical(@game, last.game)
      and @plan == plan_after_undo(last)
      and @is_aiming
      and identical(old @history, @history + [last])
  } else {
    identical(self, old self)
  }

  checkpoint = @history.pop() else return
  @is_aiming = false
  @game = checkpoint.game
  @plan = checkpoint.plan
  @cues = checkpoint.cues
  @start_aiming()
  @follow_cue()
}

spec fn plan_after_undo(last: Checkpoint) -> Throw {
  match last.cues {
    some([cue, ..])
      if cue.tick == last.game.ticks and last.game.astronaut.has_in_bag(cue.throw.slot) => cue.throw
    else => last.plan
  }
}

pub fn Session.advance(edit self, seconds: F64) -> List<Event> {
  claim if old @is_aiming { identical(self, old self) }
  claim identical(@history, old @history) and @is_guided == old @is_guided
  claim identical(@game.setup, old @game.setup)
  claim accounts_for(@game.astronaut.items, old @game.astronaut.items)
  claim laws.keeps_motion(@game.astronaut, old @game.astronaut, result)
  claim result.has(:ended(:home)) == (old @game.ending is none and @game.ending == :home)

  // Time never runs past a throw that the guide still promises. It stops there, with that aimed.
  claim if @game.ticks != old @game.ticks and @next_cue() is some(cue) {
    @game.ticks < cue.tick or (@game.ticks == cue.tick and @is_aiming and @plan == cue.throw)
  }

  var events = List<Event>()
  if @is_aiming { return events }
  @spare_ticks += seconds * F64(ticks_per_second)
  while @spare_ticks >= 1.0 and not @is_aiming {
    @spare_ticks -= 1.0
    events.append(@game.step())
    @follow_cue()
  }

  events
}
