// The state of play, and everything that the player can do to it.
import storage
import ./rules/aim { Aim }
import ./rules/event { Event }
import ./rules/forecast { Forecast }
import ./rules/missions { missions }
import ./rules/progress { Progress }
import ./rules/session { Session }
import ./rules/traces { Traces }
import ./rules/units { Point }
import ./sound
import ./words

const fast_forward_rate = 3.0

live saved = storage.slot("progress", Progress {})
pub live progress = @saved.value

pub var mission_index = @progress.mission_to_resume()
pub var session = Session(missions[@mission_index].setup)
pub var traces = Traces()
pub var is_fast_forward = false
pub var is_reading_help = false

// The run's end was reached by moving Time, so its report leaves the focus and the scrolling alone.
pub var is_moved_to_end = false

// The pointer that's dragging the arrow. Whatever ends the aiming ends the drag too.
var dragging_pointer: Int? = none

pub live mission = missions[@mission_index]

// The scenery and the gauges show the mission's limits, and the game is judged by the session's.
tested claim @session.game().setup == @mission.setup

pub live is_over = @session.game().ending is not none
pub live has_throws_ahead = not @session.timeline.ahead.is_empty()
pub live forecast: Forecast? = @session.forecast()

live outlook = match @forecast {
  some(foreseen) if @session.is_aiming() => words.prediction(foreseen, @session.plan.slot)
  some(foreseen) => words.prospect(foreseen)
  none => @traces.news
}

pub live status = if @session.has_set_aside() {
  "{@outlook} Undo brings back your last run."
} else {
  @outlook
}

pub fn toggle_fast_forward() { @is_fast_forward = not @is_fast_forward }
pub fn set_reading_help(is_reading: Bool) { @is_reading_help = is_reading }

pub fn choose(slot: Int) { @session.choose(slot) }
pub fn choose_next() { @session.choose_next() }
pub fn set_aim(wanted: Aim) { @session.set_aim(wanted) }

pub fn start_drag(pointer: Int, target: Point) {
  @dragging_pointer = pointer
  drag(pointer, target)
}

pub fn drag(pointer: Int, target: Point) {
  if @dragging_pointer != pointer { return }
  set_aim(@session.plan.aim.pointed_at(target - her_center()))
}

pub fn end_drag(pointer: Int) {
  if @dragging_pointer == pointer { @dragging_pointer = none }
}

// Call this whenever the game jumps, and hasn't been played to where it is. Nothing carries over
// from the picture before.
fn cut_to(take traces: Traces) {
  @traces = traces
  @dragging_pointer = none
  @is_moved_to_end = false
}

pub fn undo() {
  if @session.can_undo() { cut_to(@session.undo() else Traces()) }
}

pub fn open_mission(index: Int) {
  if index == @mission_index { return restart() }
  @mission_index = index
  @session = Session(missions[index].setup)
  cut_to(Traces())
}

// Starts the next mission after a win, or else this one again.
pub fn go_on() {
  if @session.game().ending != :home or @session.is_guided() { return restart() }
  next = @mission_index + 1
  open_mission(if next < missions.size { next } else { @progress.mission_to_resume() })
}

pub fn restart() { restart_with(Session(@mission.setup)) }
pub fn show_how() { restart_with(Session.guided(@mission)) }

fn restart_with(take fresh: Session) {
  @session.restart(fresh, @traces)
  cut_to(Traces())
}

pub fn drift() {
  @dragging_pointer = none
  if @session.is_stopped {
    @traces.news = if @has_throws_ahead { "Replaying." } else { "Drifting." }
  }

  @session.stop_aiming()
}

pub fn throw_or_aim() {
  @dragging_pointer = none
  if @session.throw() is some(event) { announce(event) } else { @session.start_aiming() }
}

pub fn replace_throw() {
  event = @session.throw(replacing: :the_one_due) else return
  @dragging_pointer = none
  announce(event)
}

pub fn move_to(tick: Int) {
  was_over = @is_over
  @session.move_to(tick)

  // Time can't pass the run's end, so a push against it goes nowhere. Arriving there again would
  // start her way through the door afresh, and change what Space does at the report.
  if was_over and @is_over { return }
  arrive()
}

pub fn step_back() { move_to(@session.timeline.previous_stop()) }
pub fn step_forward() { move_to(@session.timeline.next_stop()) }

pub fn move_to_throw(index: Int) {
  @session.move_to_throw(index)
  arrive()
}

// Of all that happened on the way to another moment, only an ending is shown, and nothing is heard.
fn arrive() {
  cut_to(Traces())
  ending = @session.game().ending else return
  @is_moved_to_end = true
  take_note(:ended(ending))
}

pub fn advance(seconds: F64) {
  @traces.advance(seconds, her_center())

  // Touching the session would have the forecast worked out again on every frame.
  if @session.is_stopped or @is_reading_help { return }
  rate = if @is_fast_forward { fast_forward_rate } else { 1.0 }
  for event in @session.advance(seconds * rate) { announce(event) }
}

fn her_center() -> Point { @session.game().astronaut.body.center() }

fn announce(event: Event) {
  sound.play(event)
  take_note(event)
}

fn take_note(event: Event) {
  @traces.add(event, her_center())
  if words.news(event) is some(sentence) { @traces.news = sentence }
  if event == :ended(:home) and not @session.is_guided() { save_result() }
}

fn save_result() {
  name = missions[@mission_index].name
  kept = @session.game().astronaut.carried_mass()
  @saved.change(it => it.record(name, kept))
}
