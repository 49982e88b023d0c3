// What a throw or a tick may do to the astronaut and her tools. This is only for claims, and never
// runs.
import ./astronaut { Astronaut, Item, accounts_for, differ_only_at }
import ./body { Body, add_up_to, angular_momentum, next_position }
import ./event { Event }
import ./station { Part, has_moved, is_out_of_bounds }
import ./units { is_no_longer_than, meter }

part proofs/laws

pub spec fn is_catch(event: Event) -> Bool { event is :caught(_) }
pub spec fn is_bump(event: Event) -> Bool { event is :bumped(_) }
pub spec fn is_tool_bounce(event: Event) -> Bool { event is :tool_bounced(..) }
pub spec fn is_loss(event: Event) -> Bool { event is :lost(_) }

spec fn across(body: Body) -> Int { body.momentum.x }
spec fn down(body: Body) -> Int { body.momentum.y }

spec fn in_flight(items: [Item], measure: fn(Body) -> Int) -> Int {
  items.sum(item => if item.place is :flying(flight) { measure(flight) } else { 0 })
}

// Adds up a measure of her and of every tool in flight.
pub spec fn total(her: Astronaut, measure: fn(Body) -> Int) -> Int {
  measure(her.body) + in_flight(her.items, measure)
}

pub spec fn have_same_momentum(one: Astronaut, other: Astronaut) -> Bool {
  total(one, across) == total(other, across) and total(one, down) == total(other, down)
}

pub spec fn have_same_motion(one: Astronaut, other: Astronaut) -> Bool {
  have_same_momentum(one, other) and total(one, angular_momentum) == total(other, angular_momentum)
}

// That one tool has left the bag, and it and she have between them just the motion that she had.
pub spec fn has_thrown(now: Astronaut, before: Astronaut, slot: Int) -> Bool {
  differ_only_at(now.items, before.items, slot)
    and before.has_in_bag(slot)
    and now.items[slot].place is :flying(flight)
    and add_up_to(now.body, flight, before.body)
}

// In a tick, everything first moves by itself, and then she catches what she can.
pub spec fn has_stepped(now: Astronaut, before: Astronaut, parts: [Part], events: [Event]) -> Bool {
  any midway: Astronaut {
    has_coasted(midway, before, parts, events) and has_caught(now, midway, events)
  }
}

// She and each tool have moved for one tick, and nothing has bounced unless the events say so.
pub spec fn has_coasted(now: Astronaut, before: Astronaut, parts: [Part], events: [Event]) -> Bool {
  has_moved(now.body, before.body, parts, events.any(is_bump))
    and accounts_for(now.items, before.items)
    and every slot in 0..before.items.size {
      has_flown(
        now.items[slot],
        before.items[slot],
        parts,
        events.any(is_tool_bounce),
        events.any(is_loss),
      )
    }
}

// A tool in flight has moved for one tick, and is lost if and only if that took it out of bounds.
// Any other has stayed where it was.
pub spec fn has_flown(
  now: Item,
  before: Item,
  parts: [Part],
  may_bounce: Bool,
  may_be_lost: Bool,
) -> Bool {
  :flying(from) = before.place else return now == before
  (x, y) = next_position(from)
  if is_out_of_bounds(x, y) { return may_be_lost and now.place is :lost }
  :flying(to) = now.place else return false
  has_moved(to, from, parts, false) or (may_bounce and has_moved(to, from, parts, true))
}

// The tool is in flight within a meter of her, and coming closer.
pub spec fn is_catchable(item: Item, her: Body) -> Bool {
  :flying(tool) = item.place else return false
  (x, y) = (tool.position.x - her.position.x, tool.position.y - her.position.y)

  // This is the tool's velocity as she sees it, times both masses.
  speed_x = tool.momentum.x * her.mass - her.momentum.x * tool.mass
  speed_y = tool.momentum.y * her.mass - her.momentum.y * tool.mass
  is_no_longer_than(x, y, meter) and x * speed_x + y * speed_y < 0
}

// She has caught this tool if she could, and otherwise nothing has changed.
pub spec fn has_tried(now: Astronaut, before: Astronaut, slot: Int) -> Bool {
  if not is_catchable(before.items[slot], before.body) { return now == before }
  before.items[slot].place is :flying(flight)
    and add_up_to(before.body, flight, now.body)
    and differ_only_at(now.items, before.items, slot)
    and now.items[slot].place is :bag
}

// She has tried for the first `count` tools in turn, each from where the one before left her.
pub spec fn has_tried_each(now: Astronaut, before: Astronaut, count: Int) -> Bool {
  if count <= 0 { return now == before }
  any midway: Astronaut {
    count <= midway.items.size
      and has_tried_each(midway, before, count - 1)
      and has_tried(now, midway, count - 1)
  }
}

// She has tried for every tool, and so has caught the first that she could. However many she
// caught, the momentum and the angular momentum add up exactly as before.
pub spec fn has_caught(now: Astronaut, before: Astronaut, events: [Event]) -> Bool {
  first = before.items.find_where(item => is_catchable(item, before.body))
    else return now == before and not events.any(is_catch)
  events.any(is_catch)
    and has_tried_each(now, before, before.items.size)
    and accounts_for(now.items, before.items)
    and now.items[first].place is :bag
    and every slot in 0..before.items.size {
      now.items[slot] == before.items[slot] or (slot >= first and now.items[slot].place is :bag)
    }
    and have_same_motion(now, before)
}

// Only a catch changes her spin, and without a bounce or a loss, no momentum comes or goes.
pub spec fn keeps_motion(now: Astronaut, before: Astronaut, events: [Event]) -> Bool {
  (events.any(is_catch) or now.body.spin == before.body.spin)
    and if is_isolated(events) { have_same_momentum(now, before) }
}

pub spec fn is_isolated(events: [Event]) -> Bool {
  not (events.any(is_bump) or events.any(is_tool_bounce) or events.any(is_loss))
}

// The most that moving by a millionth of a meter, across and down, does to its angular momentum.
spec fn rounding(body: Body) -> Int { body.momentum.x.abs() + body.momentum.y.abs() }

// The angular momentum has changed only by the rounding of each position.
pub spec fn keeps_angular_momentum(now: Astronaut, before: Astronaut) -> Bool {
  (total(now, angular_momentum) - total(before, angular_momentum)).abs() <= total(before, rounding)
}
