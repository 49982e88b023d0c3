// One attempt to get home, from its start to its ending.
import ./aim { Aim, Tool }
import ./airlock { Airlock, Reading, may_enter, reads_truly }
import ./astronaut { Astronaut, Start, accounts_for }
import ./event { Ending, Event }
import ./laws
import ./station { Part, is_beyond_edge, is_out_of_bounds }
import ./units { ticks_per_second }

pub data Setup {
  parts: List<Part>,
  airlock: Airlock,
  start: Start,
  tools: List<Tool>,
  air_seconds: Int,
}

pub fn Setup.tool_mass(self) -> Int { @tools.sum(tool => Int(tool.mass)) }

pub data Throw { slot: Int, aim: Aim }
pub data TimedThrow { tick: Int, throw: Throw }

pub type Game {
  pub readonly setup: Setup,
  pub readonly astronaut: Astronaut,
  pub readonly ticks: Size = 0,
  pub readonly ending: Ending? = none,
}
  // Nobody is ever home who wasn't at the handle and within both limits.
  claim if @ending == :home { may_enter(@astronaut.body, @setup.airlock) }
  // Every tool that she set out with still has its one place: in the bag, in flight or lost.
  claim @astronaut.items.size == @setup.tools.size
  claim every slot in 0..@setup.tools.size { @astronaut.items[slot].tool == @setup.tools[slot] }

pub fn Game.new(setup: Setup) -> Game {
  claim identical(result.setup, setup) and result.ticks == 0 and result.ending is none
  claim every item in result.astronaut.items { item.place is :bag }

  Game { setup, astronaut: Astronaut(setup.start, setup.tools) }
}

pub fn Game.reading(self) -> Reading {
  claim reads_truly(result, @astronaut.body, @setup.airlock)

  @setup.airlock.reading(@astronaut.body)
}

pub fn Game.air_seconds_left(self) -> Int { @setup.air_seconds - @ticks / ticks_per_second }

pub fn Game.can_throw(self, slot: Int) -> Bool { @ending is none and @astronaut.has_in_bag(slot) }

// Returns false if the game is over, or the tool isn't in the bag.
pub fn Game.throw(edit self, throw: Throw) -> Bool {
  claim result == (old @ending is none and (old @astronaut.items).get(throw.slot)?.place == :bag)
  claim if result {
    laws.has_thrown(@astronaut, old @astronaut, throw.slot)
      and identical(self, Game { ..old self, astronaut: @astronaut })
  } else {
    identical(self, old self)
  }

  @ending is none and @astronaut.throw(throw.slot, throw.aim)
}

// Moves on by one tick.
pub fn Game.step(edit self) -> List<Event> {
  claim accounts_for(@astronaut.items, old @astronaut.items)
  claim identical(@setup, old @setup)

  // The airlock never leaves her outside when she has done all that it asks, even on her last
  // breath.
  claim if old @ending is none {
    (@ending == :home) == may_enter(@astronaut.body, @setup.airlock)
  } else {
    identical(self, old self)
  }

  claim if old @ending is none {
    laws.has_stepped(@astronaut, old @astronaut, @setup.parts, result) and @ticks == old @ticks + 1
  }

  claim laws.keeps_motion(@astronaut, old @astronaut, result)
  claim if laws.is_isolated(result) { laws.keeps_angular_momentum(@astronaut, old @astronaut) }

  // If she isn't home, the game goes on until she's out of bounds or out of air.
  claim if old @ending is none and @ending != :home {
    (x, y) = (@astronaut.body.position.x, @astronaut.body.position.y)
    (@ending == :drifted_away) == is_out_of_bounds(x, y)
      and (@ending is none)
        == (not is_out_of_bounds(x, y) and @ticks < @setup.air_seconds * ticks_per_second)
  }

  // The page gives out stars when it hears that she's home.
  claim result.has(:ended(:home)) == (old @ending is none and @ending == :home)

  if @ending is not none { return [] }
  lock = @setup.airlock
  was_in_reach = lock.is_in_reach(@astronaut.body)
  var events = @astronaut.step(@setup.parts)
  @ticks += 1
  @ending = @ending_reached()
  if @ending is some(ending) {
    events.push(:ended(ending))
  } else if lock.is_in_reach(@astronaut.body) and not was_in_reach {
    if lock.refusal(@reading()) is some(why) { events.push(:refused(why, @reading())) }
  }

  events
}

fn Game.ending_reached(self) -> Ending? {
  if @setup.airlock.accepts(@astronaut.body) { return :home }
  if is_beyond_edge(@astronaut.body.position) { return :drifted_away }
  if @air_seconds_left() <= 0 { return :out_of_air }
  none
}

// Getting home earns one star, half of the equipment by mass earns two, and all of it three.
pub fn stars(kept: Int, total: Int) -> Int {
  claim 1 <= result <= 3
  claim if total >= 0 {
    (result >= 2) == (kept >= total - kept) and (result == 3) == (kept >= total)
  }

  if kept >= total { 3 } else if 2 * kept >= total { 2 } else { 1 }
}
