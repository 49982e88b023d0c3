import ./rules/forecast { Track }

const reading = Reading { speed: 120, degrees_off: 40 }

fn describe(outcome: Event?) -> (Text, Text) {
  forecast = Forecast { tracks: [Track { tool: :drill, place: :lost }], outcome }
  sentence = prediction(forecast, 0)
  expect prospect(forecast)
    == sentence.replace("With this throw, the drill is lost and", "If time runs on,")
  (sentence.replace("With this throw, the drill is lost and she ", ""), verdict(outcome))
}

// The status line and the label on her course promise that she gets home only if she does.
test describe {
  :ended(:home)                                => ("gets home.", "home")
  :ended(:drifted_away)                        => ("drifts away.", "adrift")
  :ended(:out_of_air)                          => ("runs out of air.", "out of air")
  :refused(:too_fast, reading)                 => ("arrives too fast at 1.20 m/s.", "too fast")
  :refused(:facing_away, reading)              => ("arrives facing 40° off the handle.", "40° off")
  :refused(:too_fast_and_facing_away, reading) => ("arrives too fast at 1.20 m/s and facing 40° off the handle.", "too fast")
  none                                         => ("is still adrift after 20 seconds.", "in 20 s")
}
