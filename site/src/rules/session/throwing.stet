// Making the throw that has been aimed.
part of session

pub fn Session.can_replace_throw(self) -> Bool {
  claim result
    == (@is_stopped and @can_aim() and @timeline.ahead.any(timed => timed.tick == @game().ticks))
  claim not (result and @is_guided())

  @is_aiming() and @timeline.is_at_throw()
}

// Makes the throw that's aimed, and lets time run.
pub fn Session.throw(edit self, replacing: Replacing = :all_ahead) -> Event? {
  spec aimed = TimedThrow { tick: old @game().ticks, throw: old @plan }
  claim (result is not none)
    == if replacing == :all_ahead { old @is_aiming() } else { old @can_replace_throw() }
  claim before Game.throw(_, thrown) { thrown == old @plan }
  claim if result is none {
    identical(self, old self)
  } else {
    laws.has_thrown(@game().astronaut, old @game().astronaut, old @plan.slot)
      and identical(@game().setup, old @game().setup)
      and @game().ticks == old @game().ticks
      and @timeline.passed == old @timeline.passed + [aimed]
      and identical(@guide, old @guide)
      and not @is_stopped
      and @set_aside is none
      and identical(
        @history,
        old @history + [Checkpoint { timeline: old @timeline, plan: old @plan }],
      )
  }

  // A replacement keeps the later throws ahead, and any other throw drops them.
  claim if result is not none {
    if replacing == :all_ahead {
      @timeline.ahead.is_empty()
    } else {
      @timeline.ahead == (old @timeline.ahead)[1..]
    }
  }

  // The guide keeps hold after its own next throw, and after no other.
  claim if @is_guided() and result is not none {
    (@hold() != :let_go) == (old @next_cue() == aimed)
  }

  is_allowed = if replacing == :all_ahead { @is_aiming() } else { @can_replace_throw() }
  if not is_allowed { return none }
  @set_aside = none
  @history.push(Checkpoint { timeline: @timeline, plan: @plan })
  @is_stopped = false
  @chosen = none
  @timeline.throw(@plan, replacing: replacing)
  :thrown(@tool())
}
