import test_tabs { css, wait }
import ../helpers { open_game }

with test_tabs

test "the gauges follow her speed, her facing, her equipment and her air" {
  tab = open_game()
  wait(3s)
  expect tab.texts(css(".gauge.good")) == [
    "Speed 0.00 m/s limit 0.90 m/s",
    "Facing 0° off limit 35°",
    "Equipment 12 kg of 12 kg",
    "Air 60 s of 60 s",
  ]

  // 60 kg m/s moves 66 kg at 0.909 m/s. In 3.5 seconds she rises 3.2 m, with the handle 6.7 m
  // ahead.
  tab.type("Direction", "90")
  tab.type("Strength", "100")
  tab.set_frame_rate(20)
  wait(1s)
  tab.click("Throw the hammer")
  wait(3.5s)
  expect tab.texts(css(".gauge b")) == ["0.91 m/s", "26° off", "6 kg", "57 s"]
  expect tab.texts(css(".gauge.good dt")) == ["Facing", "Air"]
}

test "a spin turns the facing gauge red" {
  tab = open_game()
  tab.type("Off center", "40")
  tab.click("Throw the hammer")
  wait(4s)
  expect tab.texts(css(".gauge.good dt")) == ["Speed", "Equipment", "Air"]
}

test "a speed that's exactly the limit shows as good" {
  tab = open_game()
  tab.type("Strength", "99")
  tab.click("Throw the hammer")
  expect tab.texts(css(".gauge.good"))[0] == "Speed 0.90 m/s limit 0.90 m/s"
}
