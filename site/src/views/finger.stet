// A browser sets a slider as soon as a finger lands on its track, before it knows whether the
// finger is there to scroll. This holds that setting back until it's clear.
import browser
import vectors { Vec2, vec2 }

// How far a finger may stray in a tap, in pixels.
const tap_radius = 10.0

pub type Finger = lifted | undecided(landing: Vec2<F64>, setting: Int?) | sliding | scrolling

// Where the fingers that landed on the handler's element are now.
pub fn touches_of(handle: EventHandle) -> List<Vec2<F64>> {
  event = browser.event_of(handle)?.as<TouchEvent>() else panic("that isn't a touch event")
  event.target_touches.map(touch => vec2(touch.client_x, touch.client_y))
}

pub fn Finger.land(edit self, touches: [Vec2<F64>]) {
  if touches is [landing] { self = :undecided(landing, none) }
}

pub fn Finger.move(edit self, touches: [Vec2<F64>]) {
  :undecided(landing, _) = self else return
  moved = (touches.first() else return) - landing
  if moved.length() <= tap_radius { return }

  // Between these two it's for the browser to say, which it does by taking the finger over.
  if moved.x.abs() > 2.0 * moved.y.abs() { self = :sliding }
  if moved.y.abs() > moved.x.abs() { self = :scrolling }
}

pub fn Finger.take_over(edit self) {
  if self is not :lifted { self = :scrolling }
}

// Returns the setting if it should take effect now.
pub fn Finger.offer(edit self, setting: Int) -> Int? {
  if self is :lifted | :sliding { return setting }
  if self is :undecided(landing, _) { self = :undecided(landing, setting) }
  none
}

// Returns the setting that was held back, if it was a tap.
pub fn Finger.lift(edit self, touches: [Vec2<F64>]) -> Int? {
  if not touches.is_empty() { return none }
  :undecided(_, setting) = replace(edit self, :lifted) else return none
  setting
}
