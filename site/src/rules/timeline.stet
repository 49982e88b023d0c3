// A run's throws, and the game at one moment of it. Any moment is reached by playing up to it.
import ./astronaut { accounts_for }
import ./event { Event }
import ./game { Game, Setup, Throw, TimedThrow }
import ./laws
import ./units { ticks_per_tenth }

pub type Timeline {
  pub readonly game: Game,
  // The throws that time has passed, including any that were skipped.
  pub readonly passed: List<TimedThrow> = [],
  // The throws that time has gone back before, which are made again as it passes them.
  pub readonly ahead: List<TimedThrow> = [],
  // The indexes in `passed` of those whose tool wasn't in the bag, as it may not be once an earlier
  // throw has been replaced.
  pub readonly skipped: List<Int> = [],
}
  // However a moment was reached, the game is what its throws give when played from the start.
  claim identical(some(@game), played(@game.setup, @passed, @game.ticks))
  // No throw is made before its moment, and none is left out once its moment has passed.
  claim @passed.all(timed => 0 <= timed.tick <= @game.ticks)
  claim @ahead.all(timed => timed.tick >= @game.ticks)
  claim is_in_order(@passed) and is_in_order(@ahead)

// The game at `tick`, if it's played straight from the start with each throw made at its moment.
spec fn played(setup: Setup, throws: [TimedThrow], tick: Int) -> Game? {
  decreases (throws.size, tick)

  if throws.last() is some(last) and last.tick == tick {
    return after_throw(try played(setup, throws[..throws.size - 1], tick), last.throw)
  }

  if tick <= 0 { at_start(setup) } else { after_tick(try played(setup, throws, tick - 1)) }
}

// A spec function calls the game through these, and reads a call that panics as none.
fn at_start(setup: Setup) -> Game? { Game(setup) }

fn after_throw(take game: Game, throw: Throw) -> Game? {
  _ = game.throw(throw)
  game
}

fn after_tick(take game: Game) -> Game? {
  _ = game.step()
  game
}

spec fn is_in_order(throws: [TimedThrow]) -> Bool {
  every later in 0..throws.size {
    every earlier in 0..later { throws[earlier].tick <= throws[later].tick }
  }
}

// They have the same throws at the same moments, whichever time has passed so far.
pub spec fn have_same_throws(one: Timeline, other: Timeline) -> Bool {
  one.passed + one.ahead == other.passed + other.ahead
    and identical(one.game.setup, other.game.setup)
}

pub fn Timeline.new(setup: Setup) -> Timeline { Timeline { game: Game(setup) } }

pub fn Timeline.throws(self) -> List<TimedThrow> { @passed + @ahead }
pub fn Timeline.has_throws(self) -> Bool { @passed.size + @ahead.size > 0 }

// How many throws she has made so far, which leaves out any that were skipped.
pub fn Timeline.made_count(self) -> Int { @passed.size - @skipped.size }

// What a new throw takes the place of.
pub type Replacing = all_ahead | the_one_due

pub fn Timeline.throw(edit self, throw: Throw, replacing: Replacing = :all_ahead) {
  require @game.can_throw(throw.slot) and (replacing == :all_ahead or @is_at_throw())
  claim @passed == old @passed + [TimedThrow { tick: @game.ticks, throw }]
  claim if replacing == :all_ahead { @ahead.is_empty() } else { @ahead == (old @ahead)[1..] }

  if replacing == :all_ahead { @drop_ahead() } else { _ = @ahead.remove(0) }
  @passed.push(TimedThrow { tick: @game.ticks, throw })
  _ = @game.throw(throw)
}

pub fn Timeline.drop_ahead(edit self) { @ahead.clear() }

// Whether the next throw ahead belongs to this very moment. None is due once the run has ended.
pub fn Timeline.is_at_throw(self) -> Bool {
  @game.ending is none and @ahead.first()?.tick == @game.ticks
}

// These two give a throw's index among them all. One that time stands at is neither.
pub fn Timeline.previous_throw(self) -> Int? {
  if @passed.is_empty() { none } else { @passed.size - 1 }
}

pub fn Timeline.next_throw(self) -> Int? {
  if @game.ending is not none { return none }
  due = if @is_at_throw() { 1 } else { 0 }
  if due < @ahead.size { @passed.size + due } else { none }
}

// A step through time stops at each whole tenth of a second, and at each throw's moment.
spec fn is_stop(timeline: Timeline, tick: Int) -> Bool {
  tick % ticks_per_tenth == 0
    or timeline.passed.any(timed => timed.tick == tick)
    or timeline.ahead.any(timed => timed.tick == tick)
}

// These two give the nearest stop on either side of now. A step back from the start stays there.
pub fn Timeline.previous_stop(self) -> Size {
  claim is_stop(self, result) and (result < @game.ticks or result == @game.ticks == 0)
  claim every tick in result + 1..@game.ticks { not is_stop(self, tick) }

  tenth = max(@game.ticks - 1, 0) / ticks_per_tenth * ticks_per_tenth
  throw = @passed.last_where(timed => timed.tick < @game.ticks) else return tenth
  max(tenth, throw.tick)
}

pub fn Timeline.next_stop(self) -> Size {
  claim is_stop(self, result) and result > @game.ticks
  claim every tick in @game.ticks + 1..result { not is_stop(self, tick) }

  tenth = (@game.ticks / ticks_per_tenth + 1) * ticks_per_tenth
  throw = @ahead.first_where(timed => timed.tick > @game.ticks) else return tenth
  min(tenth, throw.tick)
}

// Makes or skips the throw that's due, or else moves on by one tick.
pub fn Timeline.step(edit self) -> List<Event> {
  claim have_same_throws(self, old self)

  // A throw is skipped only for want of its own tool, and then nothing is thrown in its place.
  claim if old @is_at_throw() {
    slot = (old @ahead)[0].throw.slot
    if (old @game.astronaut).has_in_bag(slot) {
      laws.has_thrown(@game.astronaut, old @game.astronaut, slot) and @skipped == old @skipped
    } else {
      identical(@game, old @game) and @skipped == old @skipped + [old @passed.size]
    }
  }

  claim if old @game.ending is not none { identical(self, old self) }

  if not @is_at_throw() { return @game.step() }
  timed = @ahead.remove(0)
  @passed.push(timed)
  tool = @game.setup.tools[timed.throw.slot]
  if @game.throw(timed.throw) { return [:thrown(tool)] }
  @skipped.push(@passed.size - 1)
  [:skipped(tool)]
}

fn Timeline.rewind(edit self) {
  claim have_same_throws(self, old self)

  @passed.extend(@ahead)
  @ahead = replace(edit @passed, [])
  @skipped.clear()
  @game = Game(copy @game.setup)
}

// Goes to that moment, or to the run's end if that's sooner. A throw at that moment stays ahead.
pub fn Timeline.go_to(edit self, tick: Size) {
  claim have_same_throws(self, old self)
  claim @game.ticks == tick or (@game.ticks < tick and @game.ending is not none)
  claim @passed.all(timed => timed.tick < tick)

  if tick <= @game.ticks { @rewind() }
  while @game.ticks < tick and @game.ending is none { _ = @step() }
}

// Goes to just before the throw that has `index` others before it, even if they share its moment,
// or to the run's end if that's sooner.
pub fn Timeline.go_to_throw(edit self, index: Int) -> Throw {
  claim have_same_throws(self, old self)

  timed = @throws()[index]
  @go_to(timed.tick)
  while @passed.size < index and @is_at_throw() { _ = @step() }
  timed.throw
}
