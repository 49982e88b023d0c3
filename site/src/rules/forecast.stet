// What letting time run would lead to. It's found by playing a copy of the run, so the two can't
// disagree.
import ./aim { Tool }
import ./astronaut { Place }
import ./body { Body }
import ./event { Event }
import ./game { Game }
import ./timeline { Timeline }
import ./units { Point, ticks_per_second }

pub const horizon_seconds = 20

// A tool's flight, and the place that it's in at the end of the forecast.
pub data Track { tool: Tool, path: List<Point> = [], place: Place }

pub data Forecast {
  // The astronaut at every tick, up to the outcome.
  course: List<Body> = [],
  // There's one for each slot, and then one for each flight of a tool that's later thrown again.
  tracks: List<Track>,
  // The game's ending or the airlock's refusal, if one of those comes soon enough.
  outcome: Event? = none,
}

pub fn Forecast.new(take run: Timeline) -> Forecast {
  var forecast = Forecast {
    tracks: run.game.astronaut.items.map(item => Track { tool: item.tool, place: item.place }),
  }

  forecast.record(run.game)

  var refused_at: Int? = none
  for tick in 1..=horizon_seconds * ticks_per_second {
    while run.is_at_throw() {
      slot = run.ahead[0].throw.slot
      if run.step() is [:thrown(_)] { forecast.start_track(slot) }
    }

    events = run.step()
    game = run.game
    forecast.record(game)
    for event in events {
      if event is :refused(..) | :ended(_) { forecast.outcome = event }
      if event is :refused(..) { refused_at = tick }
    }

    if game.ending is not none { return forecast }

    // A refusal isn't final while the handle is in reach, since she may yet turn to it or slow
    // down.
    if refused_at is not none and not game.setup.airlock.is_in_reach(game.astronaut.body) { break }
  }

  if refused_at is some(tick) { forecast.course.truncate(tick + 1) }
  forecast
}

// A tool that's thrown again gets a new track, so that no line joins its catch to its next throw.
fn Forecast.start_track(edit self, slot: Int) {
  if @tracks[slot].path.is_empty() { return }
  @tracks.push(@tracks[slot])
  @tracks[slot].path.clear()
}

fn Forecast.record(edit self, game: Game) {
  @course.push(game.astronaut.body)
  for slot, item in game.astronaut.items {
    @tracks[slot].place = item.place
    if item.place is :flying(flight) { @tracks[slot].path.push(flight.center()) }
  }
}
