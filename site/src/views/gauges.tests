import test_tabs { BrowserTab, css, wait }
import ../helpers { gauges, open_game, paint_at }

with test_tabs

test "the gauges follow her speed, her facing, her equipment and her air" {
  tab = open_game()
  wait(3s)
  expect tab.texts(css(".gauge.good")) == [
    "Speed 0.00 m/s limit 0.90 m/s",
    "Facing 0° off limit 35°",
    "Equipment 12 kg of 12 kg",
    "Air 60 s of 60 s",
  ]

  // 60 kg m/s moves 66 kg at 0.909 m/s. In 3.5 seconds she rises 3.2 m, with the handle 6.7 m
  // ahead.
  tab.type("Direction", "90")
  tab.type("Strength", "100")
  tab.set_frame_rate(20)
  wait(1s)
  tab.click("Throw the hammer")
  wait(3.5s)
  expect gauges(tab) == ["0.91 m/s", "26° off", "6 kg", "57 s"]
  expect tab.texts(css(".gauge.good dt")) == ["Facing", "Air"]
}

test "a spin turns the facing gauge red" {
  tab = open_game()
  tab.type("Off center", "40")
  tab.click("Throw the hammer")
  wait(4s)
  expect tab.texts(css(".gauge.good dt")) == ["Speed", "Equipment", "Air"]
}

test "a speed that's exactly the limit shows as good" {
  tab = open_game()
  tab.type("Strength", "99")
  tab.click("Throw the hammer")
  expect tab.texts(css(".gauge.good"))[0] == "Speed 0.90 m/s limit 0.90 m/s"
}

// How many pixels the end of a gauge's bar is from its mark for the limit.
fn gap_to_mark(tab: BrowserTab, gauge: Int) -> F64 {
  level = tab.bounding_box(css(".gauge:nth-child({gauge}) .level"))
  mark = tab.bounding_box(css(".gauge:nth-child({gauge}) .limit"))
  (level.x + level.width - mark.x).abs()
}

test "at the speed limit, the bar ends at its mark" {
  tab = open_game()
  tab.type("Strength", "99")
  tab.click("Throw the hammer")
  expect gap_to_mark(tab, 1) < 1.5
}

test "the facing gauge and her lamp are green at exactly the limit, and not a degree past it" {
  tab = open_game(mission: 3)
  tab.set_frame_rate(20)
  wait(1s)
  tab.click("Drift")

  // She starts 25° off, turns 4° a second, and slides right at 1.7 m/s from (5, 6).
  wait(1.125s)
  expect tab.texts(css(".gauge.good"))[0] == "Facing 30° off limit 30°"
  expect gap_to_mark(tab, 2) < 1.5
  expect paint_at(tab, 8.3, 6.8).g > 200 and paint_at(tab, 8.3, 6.8).r < 120

  wait(0.25s)
  expect tab.texts(css(".gauge:not(.good) b")) == ["1.70 m/s", "31° off"]
  expect paint_at(tab, 8.7, 6.8).r > 230
}
