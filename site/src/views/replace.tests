// Replace throw.
import test_tabs { BrowserTab, css, wait }
import ../helpers {
  aim, aim_a, aim_b, both_throws, drag_right, end_of_mission_5, gauges, go_back, has_ended,
  is_aiming_wrench, is_home, marks, mission_button, move_time, open_game, report_title,
  solve_mission_8, stars_saved, status, throw_at, time_reading, tool_places,
}

with test_tabs

fn home_by_replacing() -> BrowserTab {
  tab = end_of_mission_5(strength_of_a: 60)
  expect has_ended(tab, "Adrift", "19.5 s") and stars_saved(tab) == 0
  go_back(tab, 2)
  tab.type("Strength", "65")
  tab.click("Replace throw")
  expect marks(tab) == ["0.0 s", "4.0 s"] and status(tab) == "She threw the wrench."
  wait(15.25s)
  tab
}

test "Replace throw keeps the later throw and earns the stars, and Undo brings the old one back" {
  set_time_limit(120s)
  tab = home_by_replacing()
  expect is_home(tab, "14.7 s", both_throws) and stars_saved(tab) == 3

  tab.click("Undo")
  expect is_aiming_wrench(tab, "0.0 s", aim_a) and marks(tab) == ["0.0 s", "4.0 s"]
  tab.click("Replay")
  wait(20s)
  expect has_ended(tab, "Adrift", "19.5 s")
  tab.click("Undo")
  expect is_aiming_wrench(tab, "4.0 s", aim_b) and marks(tab) == ["0.0 s"]
}

test "C replaces one throw after another, and Undo takes them back in turn" {
  set_time_limit(240s)
  tab = open_game()
  solve_mission_8(tab)
  drag_right(tab)
  expect is_home(tab, "31.9 s", "30 of 30 kg, after 4 throws")
  for (back, strength, reading) in [(3, "41", "31.5 s"), (4, "49", "31.1 s")] {
    go_back(tab, back)
    tab.type("Strength", strength)
    tab.press("c")
    drag_right(tab)
    expect is_home(tab, reading, "30 of 30 kg, after 4 throws")
  }

  tab.click("Fast forward")
  for reading in ["31.5 s", "31.9 s"] {
    for button in ["Undo", "Replay"] { tab.click(button) }
    wait(11s)
    expect is_home(tab, reading, "30 of 30 kg, after 4 throws")
  }
}

test "a throw can be replaced with another tool's" {
  set_time_limit(120s)
  tab = open_game(mission: 7)
  throw_at(tab, "0", "drill", 0, 100)
  throw_at(tab, "4.0", "battery", 180, 55, offset: -30)
  move_time(tab, "12")
  expect report_title(tab) == "Out of air"
  go_back(tab, 2)
  for target in [css("#battery"), "Replace throw"] { tab.click(target) }
  wait(6.5s)
  expect is_home(tab, "6.0 s", "24 of 24 kg, after 2 throws") and tab.count(css(".report p")) == 1
}

// When it can't be done.

// This reads just the sections, since any key brings up the tooltip of a button that has the focus.
fn cannot_replace(tab: BrowserTab) -> Bool {
  before = tab.texts(css("section"))
  tab.press("c")
  tab.is_disabled("Replace throw") and tab.texts(css("section")) == before
}

test "a throw can be replaced only while time is stopped at its moment, and never in a guided run" {
  set_time_limit(120s)
  tab = home_by_replacing()
  expect cannot_replace(tab)
  move_time(tab, "3.9")
  expect cannot_replace(tab)
  tab.press(".")
  expect tab.is_enabled("Replace throw")
  tab.press(".")
  expect cannot_replace(tab)

  go_back(tab, 2)
  tab.press("ctrl+c")
  expect tab.is_enabled("Replace throw")
  tab.click("Replay")
  expect cannot_replace(tab)
  wait(1s)
  expect cannot_replace(tab)

  tab.click(mission_button(8))
  expect cannot_replace(tab)
  for button in ["Show me", "Throw the drill"] { tab.click(button) }
  move_time(tab, "1.0")
  move_time(tab, "0")
  expect time_reading(tab) == "0.0 s" and cannot_replace(tab)
}

test "with an empty bag, there's nothing to replace a throw with" {
  set_time_limit(120s)
  tab = open_game(mission: 6)
  throw_at(tab, "0", "battery", 133, 35, offset: 1)
  throw_at(tab, "5.0", "battery", 180, 50)
  go_back(tab, 2)
  aim(tab, "battery", 180, 10)
  tab.click("Replace throw")
  tab.click("Next throw")
  expect time_reading(tab) == "5.0 s"
    and tab.is_disabled("The bag is empty")
    and cannot_replace(tab)
}

test "Space still drops the throws ahead where Replace throw would keep them" {
  set_time_limit(120s)
  tab = home_by_replacing()
  go_back(tab, 2)
  tab.press_in(each("Replace throw", "Strength"), "space")
  expect marks(tab) == ["0.0 s"]
}

// What it can do to the later throws.

test "a later throw whose tool is gone is shown as skipped, and can be replaced in its turn" {
  set_time_limit(120s)
  tab = end_of_mission_5()
  go_back(tab, 2)
  aim(tab, "wrench", 0, 20)
  tab.click("Replace throw")
  wait(3.5s)
  before = (gauges(tab)[0], tool_places(tab))
  expect tab.count(css(".mark.skipped")) == 0
  wait(1s)
  expect status(tab) == "The wrench wasn't in the bag, so its throw was skipped."
  expect (gauges(tab)[0], tool_places(tab)) == before
  expect marks(tab) == ["0.0 s", "4.0 s, skipped"]
  expect tab.name_of(css(".mark.skipped")) == "Throw at 4.0 s, skipped"

  // The keys still work, though the button that has the focus is disabled.
  tab.press(",")
  go_back(tab, 1)
  expect time_reading(tab) == "4.0 s" and tab.is_visible("Throw the hammer")
  tab.press("c")
  expect status(tab) == "She threw the hammer." and tab.count(css(".mark.skipped")) == 0
}

test "the report leaves out a throw that was skipped, and one that the run ended before" {
  set_time_limit(120s)
  tab = open_game(mission: 1)
  throw_at(tab, "0", "wrench", 180, 10)
  throw_at(tab, "0.1", "hammer", 180, 10)
  throw_at(tab, "9.0", "flashlight", 180, 10)
  go_back(tab, 3)
  aim(tab, "hammer", 180, 50)
  tab.click("Replace throw")
  move_time(tab, "1.0")
  tab.click("Next throw")
  expect is_home(tab, "7.2 s", "12 of 12 kg, after 1 throw") and stars_saved(tab) == 3
  expect marks(tab) == ["0.0 s", "0.1 s, skipped", "9.0 s"] and tab.is_disabled("Next throw")
  expect tab.count(css(".mark.skipped")) == 1 and tab.count(css(".mark.ahead")) == 1
}
