// Choosing a tool and an aim, which stops time and changes nothing in the run.
part of session

// While time is stopped, this is what the throw that's aimed would do, or with an empty bag what
// letting time run would.
pub fn Session.forecast(self) -> Forecast? {
  if not @is_stopped { return none }
  var run = copy @timeline
  if @is_aiming() { run.throw(@plan) }
  Forecast(run)
}

// Stops time to aim this tool, if it can be thrown.
pub fn Session.choose(edit self, slot: Int) {
  claim is_same_run(self, old self)
  claim if @can_throw(slot) { @is_aiming() and @plan == Throw { slot, aim: old @plan.aim } }

  if not @can_throw(slot) { return }
  @plan.slot = slot
  @chosen = none
  @is_stopped = true
}

// Aims the next tool that's in the bag, going round to the first after the last.
pub fn Session.choose_next(edit self) {
  claim is_same_run(self, old self)
  claim @is_aiming() == @can_aim()

  @choose(@first_to_throw(@plan.slot + 1) else return)
}

// The first tool from this slot on that can be thrown, going round to the first after the last.
fn Session.first_to_throw(self, from: Int) -> Int? {
  claim if result is some(slot) { @can_throw(slot) } else { not @can_aim() }
  claim if @can_throw(from) { result == from }

  for first in [from, 0] {
    for slot in first..@game().setup.tools.size {
      if @can_throw(slot) { return slot }
    }
  }

  none
}

// Aims the tool that was last chosen, or else the next that's in the bag.
pub fn Session.start_aiming(edit self) {
  claim is_same_run(self, old self)

  @plan.slot = @first_to_throw(@plan.slot) else return
  @is_stopped = true
}

pub fn Session.stop_aiming(edit self) {
  claim is_same_run(self, old self) and not @is_stopped

  @is_stopped = false
  if @chosen is some(slot) { @plan.slot = slot }
}

pub fn Session.set_aim(edit self, wanted: Aim) {
  claim is_same_run(self, old self)
  claim if @can_throw(old @plan.slot) {
    @is_aiming() and @plan == Throw { slot: old @plan.slot, aim: wanted }
  }

  @start_aiming()
  if @is_aiming() { @plan.aim = wanted }
}
