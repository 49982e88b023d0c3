import test_tabs { BrowserTab, css, wait }
import ../helpers {
  aim_readings, gauges, open_numbered, paint_at, point_at_time, report_title, stars_saved, status,
  time_reading, time_slider, tool_places,
}

with test_tabs

fn move_time(tab: BrowserTab, seconds: Str) { tab.type(time_slider, seconds) }

fn aim(tab: BrowserTab, tool: Str, direction: Int, strength: Int, offset: Int = 0) {
  tab.click(css("#{tool}"))
  tab.type("Direction", "{direction}")
  tab.type("Strength", "{strength}")
  tab.type("Off center", "{offset}")
}

fn drag_right(tab: BrowserTab) {
  point_at_time(tab, 0.0)
  tab.pointer_down()
  point_at_time(tab, 1.0)
  tab.pointer_up()
}

const aim_a: List<Text> = ["180°", "65%", "centered"]
const aim_b: List<Text> = ["270°", "45%", "25 cm ↻"]

fn after_throw_a() -> BrowserTab {
  tab = open_numbered(5)
  aim(tab, "wrench", 180, 65)
  tab.click("Throw the wrench")
  tab
}

fn is_home_after_two_throws(tab: BrowserTab) -> Bool {
  time_reading(tab) == "14.7 s"
    and tab.texts(css(".report p")) == ["She brought back 18 of 18 kg, after 2 throws."]
}

test "the moment for a throw is chosen a tenth of a second at a time" {
  set_time_limit(120s)
  tab = after_throw_a()
  move_time(tab, "3.9")
  aim(tab, "wrench", 270, 45, offset: 25)
  expect status(tab) == "With this throw, the wrench comes back and she drifts away."
  tab.press(".")
  expect time_reading(tab) == "4.0 s"
  expect status(tab) == "With this throw, the wrench comes back and she gets home."
  tab.press(".")
  expect time_reading(tab) == "4.1 s"
  expect status(tab) == "With this throw, the wrench is lost and she drifts away."

  move_time(tab, "0.5")
  expect tool_places(tab)[2] == "in flight" and tab.is_visible("Throw the hammer")
  expect aim_readings(tab) == aim_b
  move_time(tab, "4.0")
  tab.click("Throw the wrench")
  wait(12s)
  expect is_home_after_two_throws(tab) and stars_saved(tab) == 3
}

test "Time follows the run, and its buttons and keys go to whole tenths" {
  tab = open_numbered(1)
  expect tab.attribute(time_slider, "max") == "60"
  tab.press(",")
  expect time_reading(tab) == "0.0 s"
  for (button, reading) in [("Time down", "0.2 s"), ("Time up", "0.3 s")] {
    for step in ["Restart", "Drift"] { tab.click(step) }

    // That's one frame, of a quarter of a second.
    expect test_tabs.becomes_true(1s, () => time_reading(tab) != "0.0 s")
    expect time_reading(tab) == "0.2 s" and tab.value(time_slider) == "0.2"
    tab.click(button)
    wait(1s)
    expect time_reading(tab) == reading
  }

  for (key, repeats, reading) in [(".", 4, "0.8 s"), (",", 1, "0.6 s")] {
    tab.key_down(key)
    for _ in 0..repeats { tab.key_repeat(key) }
    tab.key_up(key)
    expect time_reading(tab) == reading
  }

  tab.press_in(time_slider, "right")
  expect time_reading(tab) == "0.7 s" and aim_readings(tab)[0] == "180°"
}

test "one drag reaches the run's end, and goes back from its report" {
  set_time_limit(120s)
  tab = open_numbered(7)
  aim(tab, "wrench", 270, 30)
  tab.click("Throw the wrench")
  point_at_time(tab, 0.0)
  tab.pointer_down()
  point_at_time(tab, 1.0)
  expect time_reading(tab) == "12.0 s" and report_title(tab) == "Out of air"
  expect status(tab) == "Her air has run out."
  point_at_time(tab, 2.0 / 12.0)
  expect tab.count(css(".report")) == 0 and tool_places(tab)[2] == "lost"
  expect gauges(tab)[2..] == ["20 kg", "10 s"]
  point_at_time(tab, 1.0 / 12.0)
  expect tool_places(tab)[2] == "in flight"
  point_at_time(tab, 0.0)
  expect tool_places(tab)[2] == "in the bag" and gauges(tab)[2] == "24 kg"
}

test "Time can't be dragged past the run's end, and the picture keeps up" {
  set_time_limit(120s)
  tab = open_numbered(3)
  point_at_time(tab, 0.0)
  tab.pointer_down()
  for share in [0.8, 1.0] {
    point_at_time(tab, share)
    expect time_reading(tab) == "14.0 s" and report_title(tab) == "Adrift"
    expect tab.value(time_slider) == "14"
  }

  point_at_time(tab, 2.0 / 40.0)
  wait(0.5s)
  expect (gauges(tab)[0], gauges(tab)[3]) == ("1.70 m/s", "38 s")
  expect paint_at(tab, 8.4, 6.0).a == 255
}

test "with an empty bag time stays stopped, and moving it to the end earns the stars" {
  set_time_limit(120s)
  tab = open_numbered(6)
  aim(tab, "battery", 133, 35, offset: 1)
  tab.click("Throw the battery")
  move_time(tab, "1.0")
  wait(2s)
  expect tab.is_disabled("The bag is empty") and time_reading(tab) == "1.0 s"
  expect gauges(tab)[0] == "0.56 m/s" and status(tab) == "If time runs on, she gets home."
  if each(true, false) { tab.press("space") } else { tab.click("Drift") }
  wait(1s)
  expect time_reading(tab) == "2.0 s" and stars_saved(tab) == 0

  drag_right(tab)
  expect time_reading(tab) == "15.7 s" and stars_saved(tab) == 3
  tab.press(",")
  expect tab.count(css(".report")) == 0 and stars_saved(tab) == 3
}

test "a report that Time reaches leaves it the focus, and Space still goes on" {
  tab = open_numbered(1)
  tab.click("Throw the hammer")
  drag_right(tab)
  expect report_title(tab) == "Home with everything" and tab.is_focused(time_slider)
  tab.press("space")
  expect tab.texts(css("h2")) == ["About Face"] and time_reading(tab) == "0.0 s"
  expect tab.is_visible("Throw the wrench")
}
