// How the page puts numbers and events into words.
import ./rules/aim { Offset }
import ./rules/airlock { Reading, Refusal }
import ./rules/astronaut { Place }
import ./rules/event { Event }
import ./rules/forecast { Forecast, horizon_seconds }
import ./rules/session { Session }
import ./rules/units { ticks_per_second, ticks_per_tenth }

pub fn speed(centimeters_a_second: Int) -> Text {
  "{(F64(centimeters_a_second) / 100.0).to_fixed(2)} m/s"
}

expect speed(5) == "0.05 m/s" and speed(120) == "1.20 m/s"

// The sign's claim relies on this.
test "every speed that an airlock's limit can be is written exactly" {
  for limit in 0..=255 {
    expect speed(limit) == "{limit / 100}.{(limit % 100).zero_pad(2)} m/s"
  }
}

// A moment between two tenths is given to the nearest hundredth.
pub fn seconds(ticks: Int) -> Text {
  hundredths = (100 * ticks + ticks_per_second / 2) / ticks_per_second
  fraction = hundredths % 100
  digits = if ticks % ticks_per_tenth == 0 { "{fraction / 10}" } else { fraction.zero_pad(2) }
  "{hundredths / 100}.{digits} s"
}

expect [0, 480, 492, 9000].map(seconds) == ["0.0 s", "4.0 s", "4.1 s", "75.0 s"]
expect [479, 481, 483, 486, 494].map(seconds) == ["3.99 s", "4.01 s", "4.03 s", "4.05 s", "4.12 s"]

test "in the longest mission, each moment reads truly, and only a whole tenth reads as one" {
  for ticks in 0..=9000 {
    read = seconds(ticks).replace(" s", "").to_float() else panic("it isn't a number")
    expect (read - F64(ticks) / 120.0).abs() < 0.00501
    expect ((read * 100.0).round() % 10.0 == 0.0) == (ticks % 12 == 0)
  }
}

// The arrow shows which way the throw turns her.
pub fn offset(centimeters: Offset) -> Text {
  if centimeters == 0 { return "centered" }
  "{centimeters.abs()} cm {if centimeters > 0 { "↻" } else { "↺" }}"
}

pub table place(of_tool: Place) -> Str {
  :bag       => "in the bag"
  :flying(_) => "in flight"
  :lost      => "lost"
}

fn fault(why: Refusal, reading: Reading) -> Text {
  too_fast = "too fast at {speed(reading.speed)}"
  facing_away = "facing {reading.degrees_off}° off the handle"
  match why {
    :too_fast => too_fast
    :facing_away => facing_away
    :too_fast_and_facing_away => "{too_fast} and {facing_away}"
  }
}

pub fn news(event: Event) -> Text? {
  match event {
    :thrown(tool) => "She threw the {tool.name}."
    :skipped(tool) => "The {tool.name} wasn't in the bag, so its throw was skipped."
    :caught(tool) => "She caught the {tool.name}, for a second push."
    :lost(tool) => "The {tool.name} is lost."
    :refused(why, reading) => "The airlock stays shut: she came in {fault(why, reading)}."
    :ended(:home) => "She has the handle. Welcome home."
    :ended(:drifted_away) => "She has drifted out of the station's reach."
    :ended(:out_of_air) => "Her air has run out."
    :tool_bounced(..) | :bumped(_) => none
  }
}

// What a guided run shows in place of the briefing.
pub fn notice(session: Session) -> Text? {
  match try session.hold() {
    :leading(_) => "This is a guided run. Time stops at each throw, with the aim set for you, so just throw. Restart to play for stars."
    :finished => "This is a guided run. That was its last throw, so just let her drift home. Restart to play for stars."
    :let_go => "The guide has let go, and Show me starts it again. This run earns no stars."
  }
}

pub fn prediction(forecast: Forecast, slot: Int) -> Text {
  track = forecast.tracks[slot]
  of_tool = match track.place {
    :bag => "comes back"
    :flying(_) => "is still in flight"
    :lost => "is lost"
  }

  "With this throw, the {track.tool.name} {of_tool} and she {fate(forecast.outcome)}."
}

// With an empty bag there's no throw to speak of.
pub fn prospect(forecast: Forecast) -> Text { "If time runs on, she {fate(forecast.outcome)}." }

fn fate(outcome: Event?) -> Text {
  match outcome {
    some(:ended(:home)) => "gets home"
    some(:ended(:drifted_away)) => "drifts away"
    some(:ended(:out_of_air)) => "runs out of air"
    some(:refused(why, reading)) => "arrives {fault(why, reading)}"
    else => "is still adrift after {horizon_seconds} seconds"
  }
}

// A few words to go where her course ends.
pub fn verdict(outcome: Event?) -> Text {
  match outcome {
    some(:ended(:home)) => "home"
    some(:ended(:drifted_away)) => "adrift"
    some(:ended(:out_of_air)) => "out of air"
    some(:refused(:facing_away, reading)) => "{reading.degrees_off}° off"
    some(:refused(..)) => "too fast"
    else => "in {horizon_seconds} s"
  }
}
