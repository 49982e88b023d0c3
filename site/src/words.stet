// How the page puts numbers and events into words.

pub fn speed(centimeters_a_second: Int) -> Text {
  "{(F64(centimeters_a_second) / 100.0).to_fixed(2)} m/s"
}

expect speed(5) == "0.05 m/s" and speed(120) == "1.20 m/s"
