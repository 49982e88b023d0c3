// Letting time run, and moving it to another moment.
part of session

pub fn Session.advance(edit self, seconds: F64) -> List<Event> {
  claim if old @is_stopped { identical(self, old self) }
  claim have_same_throws(@timeline, old @timeline)
  claim identical(@history, old @history) and identical(@guide, old @guide)
  claim identical(@game().setup, old @game().setup) and identical(@set_aside, old @set_aside)
  claim accounts_for(@game().astronaut.items, old @game().astronaut.items)

  // Replaying a throw may set her spinning too, and it conserves momentum as any throw does.
  claim if @timeline.passed.size == old @timeline.passed.size {
    laws.keeps_motion(@game().astronaut, old @game().astronaut, result)
  }

  claim if laws.is_isolated(result) {
    laws.have_same_momentum(@game().astronaut, old @game().astronaut)
  }

  claim result.has(:ended(:home)) == (old @game().ending is none and @game().ending == :home)

  // Time never runs past a throw that the guide still promises. It stops there, with that aimed.
  claim if @game().ticks != old @game().ticks and @next_cue() is some(cue) {
    @game().ticks < cue.tick or (@game().ticks == cue.tick and @is_aiming() and @plan == cue.throw)
  }

  var events = List<Event>()
  if @is_stopped { return events }
  @spare_ticks += seconds * F64(ticks_per_second)
  while @spare_ticks >= 1.0 and not @is_stopped {
    if not @timeline.is_at_throw() { @spare_ticks -= 1.0 }
    events.append(@timeline.step())
    @follow_cue()
  }

  events
}

// Stops time at that moment, or as near to it as the run's end and the guide allow.
pub fn Session.move_to(edit self, tick: Size) {
  spec goal = if old @next_cue() is some(cue) { min(tick, cue.tick) } else { tick }
  claim @game().ticks == goal or (@game().ticks < goal and @game().ending is not none)
  claim has_only_moved(self, old self)
  claim @timeline.passed.all(timed => timed.tick < goal)

  // The aim stays, and so does the chosen tool if it's in the bag, unless the guide sets its own.
  claim if @next_cue() is some(cue) and cue.tick == @game().ticks {
    @is_aiming() and @plan == cue.throw
  } else {
    slot = old @chosen else old @plan.slot
    @plan.aim == old @plan.aim and @chosen == slot and (@plan.slot == slot or not @can_throw(slot))
  }

  var moved = @timeline
  moved.go_to(if @next_cue() is some(cue) { min(tick, cue.tick) } else { tick })
  @stop_at(moved, Throw { ..@plan, slot: @chosen else @plan.slot })
}

// Stops time just before one of the run's throws, with its tool and aim set.
pub fn Session.move_to_throw(edit self, index: Int) {
  claim has_only_moved(self, old self)

  var moved = @timeline
  throw = moved.go_to_throw(index)
  @stop_at(moved, throw)
}

// Time is stopped, and no throw has been added, dropped or altered, nor anything that Undo would
// bring back. A guided run is still one, and has only lost the throws that it went back before.
spec fn has_only_moved(now: Session, before: Session) -> Bool {
  now.is_stopped == (now.game().ending is none)
    and identical(now.guide, before.guide)
    and identical(now.set_aside, before.set_aside)
    and if now.is_guided() {
      now.timeline.ahead.is_empty()
        and now.timeline.passed.is_prefix_of(before.timeline.passed)
        and before.timeline.passed[now.timeline.passed.size..].all(
          timed => timed.tick >= now.game().ticks
        )
    } else {
      have_same_throws(now.timeline, before.timeline) and identical(now.history, before.history)
    }
}

// Stops time where `moved` has got to, and aims `wanted` or a tool that stands in for it.
fn Session.stop_at(edit self, take moved: Timeline, wanted: Throw) {
  proved require have_same_throws(moved, @timeline)

  @is_stopped = false
  @spare_ticks = 0.0
  if @is_guided() {
    moved.drop_ahead()
    @history.truncate(moved.passed.size)
  }

  @timeline = moved
  @chosen = wanted.slot
  @plan = Throw { ..wanted, slot: @first_to_throw(wanted.slot) else wanted.slot }
  @is_stopped = @game().ending is none
  @follow_cue()
}
