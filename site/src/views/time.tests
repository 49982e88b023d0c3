import test_tabs { BrowserTab, css, wait }
import ../helpers {
  aim, aim_readings, gauges, mission_button, move_time, notice, open_game, paint_at, point_at_time,
  report_title, solve_mission_8, stars_saved, status, throw_at, throw_now, time_reading,
  time_slider, tool_places,
}

with test_tabs

fn span(tab: BrowserTab) -> F64 {
  (tab.attribute(time_slider, "max") else "").to_float() else panic("Time has no end")
}

// Takes hold of the thumb where it is, and drags it to the right end.
fn drag_right(tab: BrowserTab) {
  now = tab.value(time_slider).to_float() else panic("Time has no value")
  point_at_time(tab, now / span(tab))
  tab.pointer_down()
  point_at_time(tab, 1.0)
  tab.pointer_up()
}

const aim_a: List<Text> = ["180°", "65%", "centered"]
const aim_b: List<Text> = ["270°", "45%", "25 cm ↻"]

const both_throws = "18 of 18 kg, after 2 throws"

fn after_throw_a() -> BrowserTab {
  tab = open_game(mission: 5)
  throw_now(tab, "wrench", 180, 65)
  tab
}

test "the moment for a throw is chosen a tenth of a second at a time" {
  set_time_limit(120s)
  tab = after_throw_a()
  move_time(tab, "3.9")
  aim(tab, "wrench", 270, 45, offset: 25)
  expect status(tab) == "With this throw, the wrench comes back and she drifts away."
  tab.press(".")
  expect time_reading(tab) == "4.0 s"
  expect status(tab) == "With this throw, the wrench comes back and she gets home."
  tab.press(".")
  expect time_reading(tab) == "4.1 s"
  expect status(tab) == "With this throw, the wrench is lost and she drifts away."

  move_time(tab, "0.5")
  expect tool_places(tab)[2] == "in flight" and tab.is_visible("Throw the hammer")
  expect aim_readings(tab) == aim_b
  move_time(tab, "4.0")
  tab.click("Throw the wrench")
  wait(12s)
  expect is_home(tab, "14.7 s", both_throws) and tab.count(css(".report p")) == 1
  expect stars_saved(tab) == 3
}

test "Time follows the run, and where there's no throw, its buttons and keys step by tenths" {
  tab = open_game(mission: 1)
  expect tab.attribute(time_slider, "max") == "60"
  tab.press(",")
  expect time_reading(tab) == "0.0 s"
  for (button, reading) in [("Time down", "0.2 s"), ("Time up", "0.3 s")] {
    for step in ["Restart", "Drift"] { tab.click(step) }

    // That's one frame, of a quarter of a second.
    expect test_tabs.becomes_true(1s, () => time_reading(tab) != "0.0 s")
    expect time_reading(tab) == "0.2 s" and tab.value(time_slider) == "0.2"
    tab.click(button)
    wait(1s)
    expect time_reading(tab) == reading
  }

  for (key, repeats, reading) in [(".", 4, "0.8 s"), (",", 1, "0.6 s")] {
    tab.key_down(key)
    for _ in 0..repeats { tab.key_repeat(key) }
    tab.key_up(key)
    expect time_reading(tab) == reading
  }

  tab.press_in(time_slider, "right")
  expect time_reading(tab) == "0.7 s" and aim_readings(tab)[0] == "180°"
}

test "one drag reaches the run's end, and goes back from its report" {
  set_time_limit(120s)
  tab = open_game(mission: 7)
  throw_now(tab, "wrench", 270, 30)
  point_at_time(tab, 0.0)
  tab.pointer_down()
  point_at_time(tab, 1.0)
  expect time_reading(tab) == "12.0 s" and report_title(tab) == "Out of air"
  expect status(tab) == "Her air has run out."
  point_at_time(tab, 2.0 / 12.0)
  expect tab.count(css(".report")) == 0 and tool_places(tab)[2] == "lost"
  expect gauges(tab)[2..] == ["20 kg", "10 s"]
  point_at_time(tab, 1.0 / 12.0)
  expect tool_places(tab)[2] == "in flight"
  point_at_time(tab, 0.0)
  expect tool_places(tab)[2] == "in the bag" and gauges(tab)[2] == "24 kg"
}

test "Time can't be dragged past the run's end, and the picture keeps up" {
  set_time_limit(120s)
  tab = open_game(mission: 3)
  point_at_time(tab, 0.0)
  tab.pointer_down()
  for share in [0.8, 1.0] {
    point_at_time(tab, share)
    expect time_reading(tab) == "14.0 s" and report_title(tab) == "Adrift"
    expect tab.value(time_slider) == "14"
  }

  point_at_time(tab, 2.0 / 40.0)
  wait(0.5s)
  expect (gauges(tab)[0], gauges(tab)[3]) == ("1.70 m/s", "38 s")
  expect paint_at(tab, 8.4, 6.0).a == 255
}

test "with an empty bag time stays stopped, and moving it to the end earns the stars" {
  set_time_limit(120s)
  tab = open_game(mission: 6)
  throw_now(tab, "battery", 133, 35, offset: 1)
  move_time(tab, "1.0")
  wait(2s)
  expect tab.is_disabled("The bag is empty") and time_reading(tab) == "1.0 s"
  expect gauges(tab)[0] == "0.56 m/s" and status(tab) == "If time runs on, she gets home."
  if each(true, false) { tab.press("space") } else { tab.click("Drift") }
  wait(1s)
  expect time_reading(tab) == "2.0 s" and stars_saved(tab) == 0

  drag_right(tab)
  expect time_reading(tab) == "15.7 s" and stars_saved(tab) == 3
  tab.press(",")
  expect tab.count(css(".report")) == 0 and stars_saved(tab) == 3
}

test "a report that Time reaches leaves it the focus, and Space still goes on" {
  tab = open_game(mission: 1)
  tab.click("Throw the hammer")
  drag_right(tab)
  expect report_title(tab) == "Home with everything" and tab.is_focused(time_slider)
  tab.press("space")
  expect tab.texts(css("h2")) == ["About Face"] and time_reading(tab) == "0.0 s"
  expect tab.is_visible("Throw the wrench")
}

fn home_in_mission_5() -> BrowserTab {
  tab = after_throw_a()
  throw_at(tab, "4.0", "wrench", 270, 45, offset: 25)
  move_time(tab, "50")
  tab
}

// The moments that the marks are labeled with. Each has to be drawn at its moment too.
fn marks(tab: BrowserTab) -> List<Text> {
  slider = tab.bounding_box(time_slider)
  var moments = List<Text>()
  for index, box in tab.bounding_boxes(css(".mark")) {
    label = tab.name_of(css(".mark:nth-child({index + 1})"))
    moment = label.strip_prefix("Throw at ") else panic("a mark is labeled {label}")
    seconds = moment.cut(' ').0.to_float() else panic("{moment} isn't a moment")
    share = (box.x + box.width / 2.0 - slider.x - 8.0) / (slider.width - 16.0)
    expect (share * span(tab) - seconds).abs() < 0.05
    moments.push(moment)
  }

  moments
}

fn is_aiming_wrench(tab: BrowserTab, reading: Str, aimed: [Text]) -> Bool {
  time_reading(tab) == reading and tab.is_visible("Throw the wrench") and aim_readings(tab) == aimed
}

test "Previous throw and Next throw aim each throw again, and Replay makes them all" {
  set_time_limit(120s)
  tab = home_in_mission_5()
  move_time(tab, "6.0")
  expect tab.count(css(".report")) == 0 and gauges(tab) == ["0.90 m/s", "24° off", "18 kg", "44 s"]
  tab.click(css("#drill"))
  tab.click("Previous throw")
  expect is_aiming_wrench(tab, "4.0 s", aim_b) and tab.is_disabled("Next throw")
  expect gauges(tab) == ["0.74 m/s", "42° off", "18 kg", "46 s"]
  tab.click("Previous throw")
  expect is_aiming_wrench(tab, "0.0 s", aim_a) and tab.is_disabled("Previous throw")

  // The keys still work, though the button that has the focus is disabled.
  tab.press(".")
  expect time_reading(tab) == "0.1 s"
  tab.click("Next throw")
  expect is_aiming_wrench(tab, "4.0 s", aim_b) and tab.count(css(".mark.ahead")) == 1

  tab.click("Previous throw")
  is_fast = each(false, true)
  if is_fast { tab.click("Fast forward") }
  tab.click("Replay")
  wait(if is_fast { 5.25s } else { 15.25s })
  expect is_home(tab, "14.7 s", both_throws) and tab.is_focused("Next mission")
}

test "a new throw drops the throws ahead, and Undo puts them back" {
  set_time_limit(120s)
  tab = home_in_mission_5()
  move_time(tab, "2.0")
  tab.click("Throw the wrench")
  expect marks(tab) == ["0.0 s", "2.0 s"]
  move_time(tab, "6.0")
  expect gauges(tab)[1] == "2° off"

  tab.click("Undo")
  expect is_aiming_wrench(tab, "2.0 s", aim_b) and marks(tab) == ["0.0 s", "4.0 s"]
  tab.click("Replay")
  wait(13s)
  expect is_home(tab, "14.7 s", both_throws)
  tab.click("Undo")
  expect is_aiming_wrench(tab, "4.0 s", aim_b) and marks(tab) == ["0.0 s"]
  expect tab.is_enabled("Drift")
}

test "Undo goes forward to a throw that's ahead" {
  tab = home_in_mission_5()
  move_time(tab, "0")
  tab.click("Undo")
  expect is_aiming_wrench(tab, "4.0 s", aim_b) and marks(tab) == ["0.0 s"]
}

test "a run whose throws are all ahead is set aside, and moving Time doesn't forget it" {
  set_time_limit(120s)
  tab = home_in_mission_5()
  move_time(tab, "0")
  tab.press("r")
  move_time(tab, "3.0")
  expect tab.count(css(".mark")) == 0 and time_reading(tab) == "3.0 s"
  tab.click("Undo")
  expect time_reading(tab) == "0.0 s" and marks(tab) == ["0.0 s", "4.0 s"]
  tab.click("Replay")
  wait(15.25s)
  expect is_home(tab, "14.7 s", both_throws)
}

test "Time stops at the guide's next throw, and going back hands the run to it again" {
  set_time_limit(120s)
  tab = open_game(mission: 8)
  tab.click("Show me")
  drag_right(tab)
  expect time_reading(tab) == "0.0 s" and tab.value(time_slider) == "0"
  tab.click("Throw the drill")
  drag_right(tab)
  expect is_aiming_wrench(tab, "2.0 s", ["180°", "40%", "centered"])
  for button in ["Strength up", "Throw the wrench"] { tab.click(button) }
  expect notice(tab).starts_with("The guide has let go")

  move_time(tab, "1.0")
  expect notice(tab).contains("Time stops at each throw") and marks(tab) == ["0.0 s"]
  expect tab.is_disabled("Next throw") and tab.is_enabled("Drift")
  drag_right(tab)
  expect is_aiming_wrench(tab, "2.0 s", ["180°", "40%", "centered"])
}

test "a guided run that's dragged to its end earns no stars" {
  tab = open_game(mission: 1)
  for button in ["Show me", "Throw the hammer"] { tab.click(button) }
  drag_right(tab)
  expect report_title(tab) == "That's one way home" and time_reading(tab) == "7.2 s"
  expect stars_saved(tab) == 0
}

fn go_back(tab: BrowserTab, throws: Int) {
  for _ in 0..throws { tab.click("Previous throw") }
}

fn has_ended(tab: BrowserTab, title: Str, reading: Str) -> Bool {
  report_title(tab) == title and time_reading(tab) == reading
}

fn is_home(tab: BrowserTab, reading: Str, brought_back: Str) -> Bool {
  report_title(tab).starts_with("Home")
    and time_reading(tab) == reading
    and tab.texts(css(".report p")).first() == "She brought back {brought_back}."
}

fn home_by_replacing() -> BrowserTab {
  tab = open_game(mission: 5)
  throw_at(tab, "0", "wrench", 180, 60)
  throw_at(tab, "4.0", "wrench", 270, 45, offset: 25)
  move_time(tab, "50")
  expect has_ended(tab, "Adrift", "19.5 s") and stars_saved(tab) == 0
  go_back(tab, 2)
  tab.type("Strength", "65")
  tab.click("Replace throw")
  expect marks(tab) == ["0.0 s", "4.0 s"] and status(tab) == "She threw the wrench."
  wait(15.25s)
  tab
}

test "Replace throw keeps the later throw and earns the stars, and Undo brings the old one back" {
  set_time_limit(120s)
  tab = home_by_replacing()
  expect is_home(tab, "14.7 s", both_throws) and stars_saved(tab) == 3

  tab.click("Undo")
  expect is_aiming_wrench(tab, "0.0 s", aim_a) and marks(tab) == ["0.0 s", "4.0 s"]
  tab.click("Replay")
  wait(20s)
  expect has_ended(tab, "Adrift", "19.5 s")
  tab.click("Undo")
  expect is_aiming_wrench(tab, "4.0 s", aim_b) and marks(tab) == ["0.0 s"]
}

test "C replaces one throw after another, and Undo takes them back in turn" {
  set_time_limit(240s)
  tab = open_game()
  solve_mission_8(tab)
  drag_right(tab)
  expect is_home(tab, "31.9 s", "30 of 30 kg, after 4 throws")
  for (back, strength, reading) in [(3, "41", "31.5 s"), (4, "49", "31.1 s")] {
    go_back(tab, back)
    tab.type("Strength", strength)
    tab.press("c")
    drag_right(tab)
    expect is_home(tab, reading, "30 of 30 kg, after 4 throws")
  }

  tab.click("Fast forward")
  for reading in ["31.5 s", "31.9 s"] {
    for button in ["Undo", "Replay"] { tab.click(button) }
    wait(11s)
    expect is_home(tab, reading, "30 of 30 kg, after 4 throws")
  }
}

test "a throw can be replaced with another tool's" {
  set_time_limit(120s)
  tab = open_game(mission: 7)
  throw_at(tab, "0", "drill", 0, 100)
  throw_at(tab, "4.0", "battery", 180, 55, offset: -30)
  move_time(tab, "12")
  expect report_title(tab) == "Out of air"
  go_back(tab, 2)
  for target in [css("#battery"), "Replace throw"] { tab.click(target) }
  wait(6.5s)
  expect is_home(tab, "6.0 s", "24 of 24 kg, after 2 throws") and tab.count(css(".report p")) == 1
}

// This reads just the sections, since any key brings up the tooltip of a button that has the focus.
fn cannot_replace(tab: BrowserTab) -> Bool {
  before = tab.texts(css("section"))
  tab.press("c")
  tab.is_disabled("Replace throw") and tab.texts(css("section")) == before
}

test "a throw can be replaced only while time is stopped at its moment, and never in a guided run" {
  set_time_limit(120s)
  tab = home_by_replacing()
  expect cannot_replace(tab)
  move_time(tab, "3.9")
  expect cannot_replace(tab)
  tab.press(".")
  expect tab.is_enabled("Replace throw")
  tab.press(".")
  expect cannot_replace(tab)

  go_back(tab, 2)
  tab.press("ctrl+c")
  expect tab.is_enabled("Replace throw")
  tab.click("Replay")
  expect cannot_replace(tab)
  wait(1s)
  expect cannot_replace(tab)

  tab.click(mission_button(8))
  expect cannot_replace(tab)
  for button in ["Show me", "Throw the drill"] { tab.click(button) }
  move_time(tab, "1.0")
  move_time(tab, "0")
  expect time_reading(tab) == "0.0 s" and cannot_replace(tab)
}

test "Space still drops the throws ahead where Replace throw would keep them" {
  set_time_limit(120s)
  tab = home_by_replacing()
  go_back(tab, 2)
  tab.press_in(each("Replace throw", "Strength"), "space")
  expect marks(tab) == ["0.0 s"]
}

test "a later throw whose tool is gone is shown as skipped, and can be replaced in its turn" {
  set_time_limit(120s)
  tab = home_in_mission_5()
  go_back(tab, 2)
  aim(tab, "wrench", 0, 20)
  tab.click("Replace throw")
  wait(3.5s)
  before = (gauges(tab)[0], tool_places(tab))
  expect tab.count(css(".mark.skipped")) == 0
  wait(1s)
  expect status(tab) == "The wrench wasn't in the bag, so its throw was skipped."
  expect (gauges(tab)[0], tool_places(tab)) == before
  expect marks(tab) == ["0.0 s", "4.0 s, skipped"]
  expect tab.name_of(css(".mark.skipped")) == "Throw at 4.0 s, skipped"

  // The keys still work, though the button that has the focus is disabled.
  tab.press(",")
  go_back(tab, 1)
  expect time_reading(tab) == "4.0 s" and tab.is_visible("Throw the hammer")
  tab.press("c")
  expect status(tab) == "She threw the hammer." and tab.count(css(".mark.skipped")) == 0
}

test "with an empty bag, there's nothing to replace a throw with" {
  set_time_limit(120s)
  tab = open_game(mission: 6)
  throw_at(tab, "0", "battery", 133, 35, offset: 1)
  throw_at(tab, "5.0", "battery", 180, 50)
  go_back(tab, 2)
  aim(tab, "battery", 180, 10)
  tab.click("Replace throw")
  tab.click("Next throw")
  expect time_reading(tab) == "5.0 s"
    and tab.is_disabled("The bag is empty")
    and cannot_replace(tab)
}

test "the report leaves out a throw that was skipped, and one that the run ended before" {
  set_time_limit(120s)
  tab = open_game(mission: 1)
  throw_at(tab, "0", "wrench", 180, 10)
  throw_at(tab, "0.1", "hammer", 180, 10)
  throw_at(tab, "9.0", "flashlight", 180, 10)
  go_back(tab, 3)
  aim(tab, "hammer", 180, 50)
  tab.click("Replace throw")
  move_time(tab, "1.0")
  tab.click("Next throw")
  expect is_home(tab, "7.2 s", "12 of 12 kg, after 1 throw") and stars_saved(tab) == 3
  expect marks(tab) == ["0.0 s", "0.1 s, skipped", "9.0 s"] and tab.is_disabled("Next throw")
  expect tab.count(css(".mark.skipped")) == 1 and tab.count(css(".mark.ahead")) == 1
}

// After throw A, this lets her drift from 3.8 s for one frame, of a quarter of a second.
fn stopped_between_tenths() -> BrowserTab {
  tab = after_throw_a()
  move_time(tab, "3.8")
  tab.click("Drift")
  expect test_tabs.becomes_true(1s, () => time_reading(tab) != "3.8 s")
  expect time_reading(tab) == "4.0 s"
  tab.click("Stop time and aim")
  tab
}

fn with_b_between_tenths() -> BrowserTab {
  tab = stopped_between_tenths()
  throw_now(tab, "wrench", 270, 45, offset: 25)
  move_time(tab, "4.2")
  tab
}

test "time that's stopped between two tenths reads in hundredths, as does a throw that's made there" {
  tab = stopped_between_tenths()
  expect time_reading(tab) == "4.05 s" and tab.attribute(time_slider, "aria-valuetext") == "4.05 s"
  tab.click(css("#throw"))
  expect time_reading(tab) == "4.0 s" and marks(tab) == ["0.0 s", "4.05 s"]
}

test "Time's keys and buttons stop at a throw that's between two tenths" {
  set_time_limit(120s)
  tab = with_b_between_tenths()
  tab.click("Strength up")
  (back, forward) = each((",", "."), ("Time down", "Time up"), ("left", "right"), ("down", "up"))
  for (control, readings) in [
    (back, ["4.1 s", "4.05 s", "4.0 s", "3.9 s"]),
    (forward, ["4.0 s", "4.05 s", "4.1 s", "4.2 s"]),
  ] {
    for index, reading in readings {
      if control.starts_with("Time") {
        tab.click(control)
      } else {
        tab.press_in(time_slider, control)
      }

      expect tab.is_enabled("Replace throw") == (index == 1)
      expect time_reading(tab) == reading and aim_readings(tab) == ["270°", "46%", "25 cm ↻"]
      expect tab.value(time_slider).to_float() == reading[..3].to_float()
    }
  }
}

test "Time no longer stops at a throw that has been dropped" {
  set_time_limit(120s)
  tab = with_b_between_tenths()
  move_time(tab, "4.0")
  expect time_reading(tab) == "4.0 s" and tab.is_disabled("Replace throw")
  tab.click("Throw the wrench")
  wait(12s)
  expect marks(tab) == ["0.0 s", "4.0 s"] and is_home(tab, "14.7 s", both_throws)
  expect stars_saved(tab) == 3
  tab.press(",")
  expect time_reading(tab) == "14.7 s" and tab.count(css(".report")) == 0
  tab.press(",")
  expect time_reading(tab) == "14.6 s"
  move_time(tab, "4.1")
  tab.press(",")
  expect time_reading(tab) == "4.0 s"
}
