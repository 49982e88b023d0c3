// Moving Time: by its slider, a step at a time, and to the run's end.
import test_tabs { BrowserTab, css, wait }
import ../helpers {
  aim, aim_a, aim_b, aim_readings, both_throws, drag_right, end_of_mission_5, gauges, has_ended,
  is_aiming_wrench, is_home, marks, move_time, notice, open_game, paint_at, point_at_time,
  report_title, stars_saved, status, throw_a, throw_b, throw_now, time_reading, time_slider,
  tool_places,
}

with test_tabs

// Choosing a moment.

test "the moment for a throw is chosen a tenth of a second at a time" {
  set_time_limit(120s)
  tab = open_game(mission: 5)
  throw_a(tab)
  move_time(tab, "3.9")
  aim(tab, "wrench", 270, 45, offset: 25)
  expect status(tab) == "With this throw, the wrench comes back and she drifts away."
  tab.press(".")
  expect time_reading(tab) == "4.0 s"
  expect status(tab) == "With this throw, the wrench comes back and she gets home."
  tab.press(".")
  expect time_reading(tab) == "4.1 s"
  expect status(tab) == "With this throw, the wrench is lost and she drifts away."

  move_time(tab, "0.5")
  expect tool_places(tab)[2] == "in flight" and tab.is_visible("Throw the hammer")
  expect aim_readings(tab) == aim_b
  move_time(tab, "4.0")
  tab.click("Throw the wrench")
  wait(12s)
  expect is_home(tab, "14.7 s", both_throws) and tab.count(css(".report p")) == 1
  expect stars_saved(tab) == 3
}

test "with an empty bag time stays stopped, and moving it to the end earns the stars" {
  set_time_limit(120s)
  tab = open_game(mission: 6)
  throw_now(tab, "battery", 133, 35, offset: 1)
  move_time(tab, "1.0")
  wait(2s)
  expect tab.is_disabled("The bag is empty") and time_reading(tab) == "1.0 s"
  expect gauges(tab)[0] == "0.56 m/s" and status(tab) == "If time runs on, she gets home."
  if each(true, false) { tab.press("space") } else { tab.click("Drift") }
  wait(1s)
  expect time_reading(tab) == "2.0 s" and stars_saved(tab) == 0

  drag_right(tab)
  expect time_reading(tab) == "15.7 s" and stars_saved(tab) == 3
  tab.press(",")
  expect tab.count(css(".report")) == 0 and stars_saved(tab) == 3
}

// Steps.

test "Time follows the run, and where there's no throw, its buttons and keys step by tenths" {
  tab = open_game(mission: 1)
  expect tab.attribute(time_slider, "max") == "60"
  tab.press(",")
  expect time_reading(tab) == "0.0 s"
  for (button, reading) in [("Time down", "0.2 s"), ("Time up", "0.3 s")] {
    for step in ["Restart", "Drift"] { tab.click(step) }

    // That's one frame, of a quarter of a second.
    expect test_tabs.becomes_true(1s, () => time_reading(tab) != "0.0 s")
    expect time_reading(tab) == "0.2 s" and tab.value(time_slider) == "0.2"
    tab.click(button)
    wait(1s)
    expect time_reading(tab) == reading
  }

  for (key, repeats, reading) in [(".", 4, "0.8 s"), (",", 1, "0.6 s")] {
    tab.key_down(key)
    for _ in 0..repeats { tab.key_repeat(key) }
    tab.key_up(key)
    expect time_reading(tab) == reading
  }

  tab.press_in(time_slider, "right")
  expect time_reading(tab) == "0.7 s" and aim_readings(tab)[0] == "180°"
}

// After throw A, this lets her drift from 3.8 s for one frame, of a quarter of a second.
fn stopped_between_tenths() -> BrowserTab {
  tab = open_game(mission: 5)
  throw_a(tab)
  move_time(tab, "3.8")
  tab.click("Drift")
  expect test_tabs.becomes_true(1s, () => time_reading(tab) != "3.8 s")
  expect time_reading(tab) == "4.0 s"
  tab.click("Stop time and aim")
  tab
}

fn with_b_between_tenths() -> BrowserTab {
  tab = stopped_between_tenths()
  throw_b(tab)
  move_time(tab, "4.2")
  tab
}

test "time that's stopped between two tenths reads in hundredths, as does a throw that's made there" {
  tab = stopped_between_tenths()
  expect time_reading(tab) == "4.05 s" and tab.attribute(time_slider, "aria-valuetext") == "4.05 s"
  tab.click(css("#throw"))
  expect time_reading(tab) == "4.0 s" and marks(tab) == ["0.0 s", "4.05 s"]
}

test "Time's keys and buttons stop at a throw that's between two tenths" {
  set_time_limit(120s)
  tab = with_b_between_tenths()
  tab.click("Strength up")
  (back, forward) = each((",", "."), ("Time down", "Time up"), ("left", "right"), ("down", "up"))
  for (control, readings) in [
    (back, ["4.1 s", "4.05 s", "4.0 s", "3.9 s"]),
    (forward, ["4.0 s", "4.05 s", "4.1 s", "4.2 s"]),
  ] {
    for index, reading in readings {
      if control.starts_with("Time") {
        tab.click(control)
      } else {
        tab.press_in(time_slider, control)
      }

      expect tab.is_enabled("Replace throw") == (index == 1)
      expect time_reading(tab) == reading and aim_readings(tab) == ["270°", "46%", "25 cm ↻"]
      expect tab.value(time_slider).to_float() == reading[..3].to_float()
    }
  }
}

test "Time no longer stops at a throw that has been dropped" {
  set_time_limit(120s)
  tab = with_b_between_tenths()
  move_time(tab, "4.0")
  expect time_reading(tab) == "4.0 s" and tab.is_disabled("Replace throw")
  tab.click("Throw the wrench")
  wait(12s)
  expect marks(tab) == ["0.0 s", "4.0 s"] and is_home(tab, "14.7 s", both_throws)
  expect stars_saved(tab) == 3
  tab.press(",")
  expect time_reading(tab) == "14.7 s" and tab.count(css(".report")) == 0
  tab.press(",")
  expect time_reading(tab) == "14.6 s"
  move_time(tab, "4.1")
  tab.press(",")
  expect time_reading(tab) == "4.0 s"
}

// The run's end.

test "one drag reaches the run's end, and goes back from its report" {
  set_time_limit(120s)
  tab = open_game(mission: 7)
  throw_now(tab, "wrench", 270, 30)
  point_at_time(tab, 0.0)
  tab.pointer_down()
  point_at_time(tab, 1.0)
  expect time_reading(tab) == "12.0 s" and report_title(tab) == "Out of air"
  expect status(tab) == "Her air has run out."
  point_at_time(tab, 2.0 / 12.0)
  expect tab.count(css(".report")) == 0 and tool_places(tab)[2] == "lost"
  expect gauges(tab)[2..] == ["20 kg", "10 s"]
  point_at_time(tab, 1.0 / 12.0)
  expect tool_places(tab)[2] == "in flight"
  point_at_time(tab, 0.0)
  expect tool_places(tab)[2] == "in the bag" and gauges(tab)[2] == "24 kg"
}

test "Time can't be dragged past the run's end, and the picture keeps up" {
  set_time_limit(120s)
  tab = open_game(mission: 3)
  point_at_time(tab, 0.0)
  tab.pointer_down()
  for share in [0.8, 1.0] {
    point_at_time(tab, share)
    expect time_reading(tab) == "14.0 s" and report_title(tab) == "Adrift"
    expect tab.value(time_slider) == "14"
  }

  point_at_time(tab, 2.0 / 40.0)
  wait(0.5s)
  expect (gauges(tab)[0], gauges(tab)[3]) == ("1.70 m/s", "38 s")
  expect paint_at(tab, 8.4, 6.0).a == 255
}

test "a report that Time reaches leaves it the focus, and Space still goes on" {
  tab = open_game(mission: 1)
  tab.click("Throw the hammer")
  drag_right(tab)
  expect report_title(tab) == "Home with everything" and tab.is_focused(time_slider)
  tab.press("space")
  expect tab.texts(css("h2")) == ["About Face"] and time_reading(tab) == "0.0 s"
  expect tab.is_visible("Throw the wrench")
}

test "Space tries again at a lost run's end, and Undo brings its report back with the focus" {
  set_time_limit(120s)
  tab = end_of_mission_5(strength_of_a: 60)
  expect has_ended(tab, "Adrift", "19.5 s") and tab.is_focused(time_slider)
  tab.press("space")
  expect time_reading(tab) == "0.0 s" and marks(tab).is_empty()
  expect status(tab).ends_with(" Undo brings back your last run.")
  tab.press("z")
  expect has_ended(tab, "Adrift", "19.5 s") and marks(tab) == ["0.0 s", "4.0 s"]
  expect status(tab) == "She has drifted out of the station's reach."
    and tab.is_focused("Try again")
}

test "a step forward from the run's end disturbs nothing, and a step back puts the report away" {
  set_time_limit(120s)
  tab = open_game()
  tab.press("space")
  wait(14s)
  doorway = paint_at(tab, 14.65, 6.0)
  tab.press(".")
  wait(0.25s)
  expect paint_at(tab, 14.65, 6.0) == doorway and tab.is_focused("Next mission")
  tab.press(",")
  wait(0.25s)
  expect paint_at(tab, 14.65, 6.0) != doorway
  expect tab.count(css(".report")) == 0 and time_reading(tab) == "7.2 s"
  tab.press(".")
  expect has_ended(tab, "Home with everything", "7.2 s")
}

// Guided runs.

test "Time stops at the guide's next throw, and going back hands the run to it again" {
  set_time_limit(120s)
  tab = open_game(mission: 8)
  tab.click("Show me")
  drag_right(tab)
  expect time_reading(tab) == "0.0 s" and tab.value(time_slider) == "0"
  tab.click("Throw the drill")
  drag_right(tab)
  expect is_aiming_wrench(tab, "2.0 s", ["180°", "40%", "centered"])
  for button in ["Strength up", "Throw the wrench"] { tab.click(button) }
  expect notice(tab).starts_with("The guide has let go")

  move_time(tab, "1.0")
  expect notice(tab).contains("Time stops at each throw") and marks(tab) == ["0.0 s"]
  expect tab.is_disabled("Next throw") and tab.is_enabled("Drift")
  drag_right(tab)
  expect is_aiming_wrench(tab, "2.0 s", ["180°", "40%", "centered"])
}

test "a guided run that's dragged to its end earns no stars" {
  tab = open_game(mission: 1)
  for button in ["Show me", "Throw the hammer"] { tab.click(button) }
  drag_right(tab)
  expect report_title(tab) == "That's one way home" and time_reading(tab) == "7.2 s"
  expect stars_saved(tab) == 0
}

test "Previous throw hands a finished run back to the guide, and drops that throw for good" {
  set_time_limit(120s)
  tab = open_game(mission: 5)
  tab.click("Show me")
  for _ in 0..2 {
    tab.click("Throw the wrench")
    move_time(tab, "50")
  }

  expect has_ended(tab, "That's one way home", "14.7 s")
  tab.click("Previous throw")
  expect is_aiming_wrench(tab, "4.0 s", aim_b) and marks(tab) == ["0.0 s"]
  expect notice(tab).contains("Time stops at each throw") and tab.is_disabled("Replace throw")
  tab.press(".")
  expect time_reading(tab) == "4.0 s"
  tab.click("Undo")
  expect is_aiming_wrench(tab, "0.0 s", aim_a) and marks(tab).is_empty()
  expect tab.is_disabled("Undo") and stars_saved(tab) == 0
}
