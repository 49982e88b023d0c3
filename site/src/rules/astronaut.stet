// The astronaut and her tools: throwing them, catching them and losing them.
import ./aim { Aim, Tool }
import ./body { Body, add_up_to }
import ./event { Event }
import ./laws
import ./station { Part, bounce_on_way, is_beyond_edge }
import ./units { Point, exact, heading, meter }

pub const suited_mass = 60

// These are in meters.
pub const radius = 0.7
pub const tool_radius = 0.2

const catching_reach = meter

pub type Place = bag | flying(Body) | lost
pub data Item { tool: Tool, place: Place }

pub fn Item.mass_in_bag(self) -> Int {
  if @place is :bag { @tool.mass } else { 0 }
}

// `body` is the astronaut together with whatever is in her bag. A tool's position in `items` is
// called its slot.
pub type Astronaut { pub readonly body: Body, pub readonly items: List<Item> }
  // A tool's mass is carried by her or by the tool in flight, and never by both.
  claim @body.mass == suited_mass + @items.sum(Item.mass_in_bag)
  claim every item in @items {
    if item.place is :flying(flight) { flight.mass == item.tool.mass }
  }

// Where she is and how she's moving, in meters, degrees and seconds.
pub data Start {
  position: Point,
  facing: F64,
  velocity: Point = Point.zero(),
  turn_rate: F64 = 0.0,
}

pub fn Astronaut.new(start: Start, tools: [Tool]) -> Astronaut {
  claim result.items == tools.map(tool => Item { tool, place: :bag })

  items = tools.map(tool => Item { tool, place: :bag })
  mass = suited_mass + items.sum(Item.mass_in_bag)
  whole = Body {
    mass,
    position: exact(start.position),
    momentum: exact(start.velocity * F64(mass)),
    heading: heading(start.facing),
    spin: units.to_millionths(start.turn_rate) * mass * body.inertia_per_kilogram,
  }

  Astronaut { body: whole, items }
}

pub fn Astronaut.has_in_bag(self, slot: Int) -> Bool {
  0 <= slot < @items.size and @items[slot].place is :bag
}

// The stars go by this, so it counts only what she's really carrying.
pub fn Astronaut.carried_mass(self) -> Int {
  claim result == @body.mass - suited_mass

  @items.sum(Item.mass_in_bag)
}

// No tool has appeared, vanished or turned into another, and none that was lost has come back.
pub spec fn accounts_for(now: [Item], before: [Item]) -> Bool {
  now.size == before.size and every slot in 0..before.size {
    now[slot].tool == before[slot].tool
      and if before[slot].place is :lost { now[slot].place is :lost }
  }
}

pub spec fn differ_only_at(now: [Item], before: [Item], slot: Int) -> Bool {
  accounts_for(now, before)
    and every other in 0..before.size { other == slot or now[other] == before[other] }
}

// Returns false if the tool isn't in the bag.
pub fn Astronaut.throw(edit self, slot: Int, aim: Aim) -> Bool {
  claim result == old @has_in_bag(slot)
  claim differ_only_at(@items, old @items, slot)
  claim if result {
    @items[slot].place is :flying(flight) and add_up_to(@body, flight, old @body)
  } else {
    identical(self, old self)
  }

  if not @has_in_bag(slot) { return false }
  tool = @items[slot].tool
  var thrown = @body.release(tool.mass, exact(aim.hand()), exact(aim.impulse(tool)))
  thrown.heading = aim.direction * units.degree
  @items[slot].place = :flying(thrown)
  true
}

// She only reaches for a tool that's coming closer, so she never snatches back one just thrown.
fn can_catch(catcher: Body, flight: Body) -> Bool {
  if not flight.position.is_within(catching_reach, catcher.position) { return false }
  gap = flight.position.minus(catcher.position)
  gap.dot(flight.momentum) * catcher.mass < gap.dot(catcher.momentum) * flight.mass
}

// Returns false unless the tool is in flight, and she can reach it.
fn Astronaut.try_catch(edit self, slot: Int) -> Bool {
  claim result == laws.is_catchable(old @items[slot], old @body)
  claim laws.have_same_motion(self, old self)
  claim laws.has_tried(self, old self, slot)
  claim result or identical(self, old self)

  :flying(incoming) = @items[slot].place else return false
  if not can_catch(@body, incoming) { return false }
  @body.absorb(incoming)
  @items[slot].place = :bag
  true
}

// Moves a tool on by one tick, if it's in flight.
fn Astronaut.fly_tool(edit self, slot: Int, parts: [Part]) -> Event? {
  claim differ_only_at(@items, old @items, slot) and @body == old @body
  claim result is none | some(:tool_bounced(..) | :lost(_))
  claim laws.has_flown(
    @items[slot],
    old @items[slot],
    parts,
    result is some(:tool_bounced(..)),
    result is some(:lost(_)),
  )

  :flying(before) = @items[slot].place else return none
  tool = @items[slot].tool
  var flight = before
  flight.drift()
  if is_beyond_edge(flight.position) {
    @items[slot].place = :lost
    return :lost(tool)
  }

  touched = bounce_on_way(edit flight, before.position, tool_radius, parts)
  @items[slot].place = :flying(flight)
  :tool_bounced(tool, try touched)
}

// The first half of a tick, in which everything moves by itself.
fn Astronaut.coast(edit self, parts: [Part]) -> List<Event> {
  claim laws.has_coasted(self, old self, parts, result)
  claim every event in result { event is :bumped(_) | :tool_bounced(..) | :lost(_) }

  var events = List<Event>()
  start = @body.position
  @body.drift()
  if bounce_on_way(edit @body, start, radius, parts) is some(point) { events.push(:bumped(point)) }
  for slot in 0..@items.size {
    invariant every done in 0..slot {
      laws.has_flown(
        @items[done],
        (old @items)[done],
        parts,
        events.any(laws.is_tool_bounce),
        events.any(laws.is_loss),
      )
    }

    invariant every later in slot..@items.size { @items[later] == (old @items)[later] }

    if @fly_tool(slot, parts) is some(event) { events.push(event) }
  }

  events
}

// The second half of a tick.
fn Astronaut.catch_tools(edit self) -> List<Event> {
  claim laws.has_caught(self, old self, result)
  claim every event in result { event is :caught(_) }

  spec first = @items.find_where(item => laws.is_catchable(item, @body))
  var events = List<Event>()
  for slot in 0..@items.size {
    // Each catch conserves motion, so any number of them do.
    invariant laws.have_same_motion(self, old self)
    invariant laws.has_tried_each(self, old self, slot)
    invariant every later in slot..@items.size { @items[later] == (old @items)[later] }
    invariant if first is some(caught) and caught < slot {
      events.any(laws.is_catch) and @items[caught].place is :bag and every done in 0..slot {
        @items[done] == (old @items)[done] or (done >= caught and @items[done].place is :bag)
      }
    } else {
      identical(self, old self) and events.is_empty()
    }

    if @try_catch(slot) { events.push(:caught(@items[slot].tool)) }
  }

  events
}

// Moves her and her tools on by one tick.
pub fn Astronaut.step(edit self, parts: [Part]) -> List<Event> {
  claim laws.has_stepped(self, old self, parts, result)
  claim laws.keeps_motion(self, old self, result)
  claim if laws.is_isolated(result) { laws.keeps_angular_momentum(self, old self) }
  claim accounts_for(@items, old @items)
  claim every event in result { event is not :ended(_) }

  // Nothing but a throw can cost her a tool.
  claim every slot in 0..@items.size {
    if old @has_in_bag(slot) { @has_in_bag(slot) }
  }

  var events = @coast(parts)
  proof if laws.is_isolated(events) { laws.coasting_keeps_motion(self, old self, parts, events) }
  events.append(@catch_tools())
  events
}
