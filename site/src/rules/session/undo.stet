// Restarting, and taking back a throw or a restart.
part of session

pub fn Session.has_set_aside(self) -> Bool { @set_aside is not none }
pub fn Session.can_undo(self) -> Bool { @has_set_aside() or @timeline.has_throws() }

// Starts over with `fresh`. If this run has a throw, made or ahead, it's set aside with its traces.
pub fn Session.restart(edit self, take fresh: Session, take traces: Traces) {
  require not fresh.timeline.has_throws()
  claim identical(self, Session { ..fresh, set_aside: @set_aside })
  claim if old @timeline.has_throws() {
    @set_aside is some(run) and identical(run.session, old self) and identical(run.traces, traces)
  } else {
    identical(@set_aside, old @set_aside)
  }

  left = replace(edit self, fresh)
  @set_aside = if left.timeline.has_throws() {
    some(Frozen.of(SetAside { session: left, traces }))
  } else {
    left.set_aside
  }
}

// Brings back the run that was set aside, and returns its traces. If there's none, it goes back to
// the moment of the last throw. That throw is aimed and ready to adjust, unless the guide had its
// own for that moment, and the throws that it dropped or replaced are ahead again.
pub fn Session.undo(edit self) -> Traces? {
  claim if old @set_aside is some(run) {
    identical(result, some(run.traces))
  } else {
    result is none
  }

  claim if old @set_aside is some(run) {
    is_brought_back(self, run.session)
  } else if (old @history).last() is some(last) {
    identical(@timeline, last.timeline)
      and identical(@guide, old @guide)
      and @plan == plan_after_undo(last, @guide)
      and @is_aiming()
      and identical(old @history, @history + [last])
  } else {
    identical(self, old self)
  }

  if @set_aside.take() is some(run) {
    SetAside { session, traces } = take run.into_owned()
    self = session
    @start_aiming()
    return traces
  }

  checkpoint = @history.pop() else return none
  @is_stopped = false
  @timeline = checkpoint.timeline
  @plan = checkpoint.plan
  @chosen = none
  @start_aiming()
  @follow_cue()
  none
}

// Trying a replacement never costs the player a throw, wherever Time is moved to before Undo.
pub proof fn undo_takes_back_a_replacement(before: Session, tick: Size?) {
  require before.can_replace_throw()

  claim if replaced_and_undone(before, tick) returns now {
    identical(now.timeline, before.timeline)
      and identical(now.history, before.history)
      and now.is_aiming()
      and now.plan == before.plan
  }
}

fn replaced_and_undone(take session: Session, tick: Size?) -> Session {
  _ = session.throw(replacing: :the_one_due)
  if tick is some(moment) { session.move_to(moment) }
  _ = session.undo()
  session
}

// It's the same in every way, except that time is stopped if she has a tool to aim. That's the tool
// that was chosen, if it's in the bag.
spec fn is_brought_back(now: Session, run: Session) -> Bool {
  identical(now, Session { ..run, plan: now.plan, is_stopped: now.is_stopped })
    and now.is_aiming() == run.can_aim()
    and now.is_stopped == (run.is_stopped or run.can_aim())
    and now.plan.aim == run.plan.aim
    and (now.plan.slot == run.plan.slot or not run.can_throw(run.plan.slot))
}

spec fn plan_after_undo(last: Checkpoint, guide: Guide?) -> Throw {
  match guide?.hold_on(last.timeline) {
    some(:leading(cue)) if cue.tick == last.timeline.game.ticks => cue.throw
    else => last.plan
  }
}
