// The throws that Time has gone back before: going to them, replaying them and dropping them.
import test_tabs { css, wait }
import ../helpers {
  aim_a, aim_b, aim_readings, both_throws, end_of_mission_5, gauges, is_aiming_wrench, is_home,
  marks, move_time, open_game, throw_now, time_reading, tool_places,
}

with test_tabs

test "Previous throw and Next throw aim each throw again, and Replay makes them all" {
  set_time_limit(120s)
  tab = end_of_mission_5()
  move_time(tab, "6.0")
  expect tab.count(css(".report")) == 0 and gauges(tab) == ["0.90 m/s", "24° off", "18 kg", "44 s"]
  tab.click(css("#drill"))
  tab.click("Previous throw")
  expect is_aiming_wrench(tab, "4.0 s", aim_b) and tab.is_disabled("Next throw")
  expect gauges(tab) == ["0.74 m/s", "42° off", "18 kg", "46 s"]
  tab.click("Previous throw")
  expect is_aiming_wrench(tab, "0.0 s", aim_a) and tab.is_disabled("Previous throw")

  // The keys still work, though the button that has the focus is disabled.
  tab.press(".")
  expect time_reading(tab) == "0.1 s"
  tab.click("Next throw")
  expect is_aiming_wrench(tab, "4.0 s", aim_b) and tab.count(css(".mark.ahead")) == 1

  tab.click("Previous throw")
  is_fast = each(false, true)
  if is_fast { tab.click("Fast forward") }
  tab.click("Replay")
  wait(if is_fast { 5.25s } else { 15.25s })
  expect is_home(tab, "14.7 s", both_throws) and tab.is_focused("Next mission")
}

test "Previous throw goes to one at a time of the throws that share a moment, and a step passes both" {
  set_time_limit(120s)
  tab = open_game()
  throw_now(tab, "hammer", 169, 30)
  throw_now(tab, "wrench", 195, 56)
  move_time(tab, "60")
  (bag, flight) = ("in the bag", "in flight")
  for (button, reading, places, tool, direction, strength) in [
    ("Previous throw", "0.0 s", [flight, bag, bag], "wrench", "195°", "56%"),
    ("Previous throw", "0.0 s", [bag, bag, bag], "hammer", "169°", "30%"),
    ("Time up", "0.1 s", [flight, flight, bag], "flashlight", "169°", "30%"),
    ("Time down", "0.0 s", [bag, bag, bag], "hammer", "169°", "30%"),
  ] {
    tab.click(button)
    expect time_reading(tab) == reading and tool_places(tab) == places.map(place => "{place}")
    expect tab.is_visible("Throw the {tool}")
      and aim_readings(tab) == [direction, strength, "centered"]
  }
}

test "a new throw drops the throws ahead, and Undo puts them back" {
  set_time_limit(120s)
  tab = end_of_mission_5()
  move_time(tab, "2.0")
  tab.click("Throw the wrench")
  expect marks(tab) == ["0.0 s", "2.0 s"]
  move_time(tab, "6.0")
  expect gauges(tab)[1] == "2° off"

  tab.click("Undo")
  expect is_aiming_wrench(tab, "2.0 s", aim_b) and marks(tab) == ["0.0 s", "4.0 s"]
  tab.click("Replay")
  wait(13s)
  expect is_home(tab, "14.7 s", both_throws)
  tab.click("Undo")
  expect is_aiming_wrench(tab, "4.0 s", aim_b) and marks(tab) == ["0.0 s"]
  expect tab.is_enabled("Drift")
}

test "Undo goes forward to a throw that's ahead" {
  tab = end_of_mission_5()
  move_time(tab, "0")
  tab.click("Undo")
  expect is_aiming_wrench(tab, "4.0 s", aim_b) and marks(tab) == ["0.0 s"]
}

test "a run whose throws are all ahead is set aside, and moving Time doesn't forget it" {
  set_time_limit(120s)
  tab = end_of_mission_5()
  move_time(tab, "0")
  tab.press("r")
  move_time(tab, "3.0")
  expect tab.count(css(".mark")) == 0 and time_reading(tab) == "3.0 s"
  tab.click("Undo")
  expect time_reading(tab) == "0.0 s" and marks(tab) == ["0.0 s", "4.0 s"]
  tab.click("Replay")
  wait(15.25s)
  expect is_home(tab, "14.7 s", both_throws)
}
