// What a run has left for the player to see, none of which affects the game. It's kept out of the
// session's own fields, since it moves on with every frame even while time is stopped.
import ./event { Event }
import ./units { Point }

pub const flash_seconds = 1.6
const trail_spacing = 0.25
pub const longest_trail = 160

pub data Flash { event: Event, center: Point, seconds: F64 = 0.0 }

pub type Traces {
  pub readonly flashes: List<Flash> = [],
  pub readonly trail: List<Point> = [],
  pub readonly seconds_home: F64? = none,
  // The latest thing that happened, in words.
  pub news: Text = "",
}

pub fn Traces.new() -> Traces { Traces {} }

// `center` is where the astronaut is.
pub fn Traces.add(edit self, event: Event, center: Point) {
  @flashes.push(Flash { event, center })
  if event == :ended(:home) { @seconds_home = 0.0 }
}

pub fn Traces.advance(edit self, seconds: F64, center: Point) {
  for edit flash in @flashes { flash.seconds += seconds }
  @flashes.retain(flash => flash.seconds < flash_seconds)
  @seconds_home = @seconds_home.map(before => before + seconds)

  if @trail.last() is some(last) and (center - last).length() < trail_spacing { return }
  @trail.push(center)
  if @trail.size > longest_trail { _ = @trail.remove(0) }
}
