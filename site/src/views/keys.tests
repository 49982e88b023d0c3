import test_tabs { BrowserTab, becomes_true, css, wait }
import ../helpers {
  aim_readings, field, gauges, mission_button, open_game, report_title, tool_places,
}

with test_tabs

fn air(tab: BrowserTab) -> Text { gauges(tab)[3] }

test "the keys adjust the aim, choose a tool, throw it and take that back" {
  tab = open_game()
  for key in ["shift+left", "right", "up", "up", "down", "e", "e", "e", "q", "t"] { tab.press(key) }
  expect aim_readings(tab) == ["166°", "51%", "2 cm ↻"]
  tab.press("space")
  expect tool_places(tab) == ["in the bag", "in flight", "in the bag"]
  tab.press("z")
  expect tab.is_visible("Throw the wrench")
  tab.press("r")
  expect aim_readings(tab) == ["180°", "50%", "centered"]
}

test "the next tool is the next one that's in the bag" {
  tab = open_game()
  for key in ["space", "t", "t", "t"] { tab.press(key) }
  expect tab.is_visible("Throw the wrench")
}

test "a held arrow key goes on turning the aim, but a held Space throws just once" {
  tab = open_game()
  for key in ["left", "space"] {
    tab.key_down(key)
    for _ in 0..2 { tab.key_repeat(key) }
    tab.key_up(key)
  }

  expect aim_readings(tab)[0] == "177°"
  expect tool_places(tab) == ["in flight", "in the bag", "in the bag"]
}

test "Space throws whichever control has the focus, and then moves on to the next mission" {
  tab = open_game()
  tab.press_in(each(css("#hammer"), css("#throw"), "Strength"), "space")
  wait(8s)
  tab.press("space")
  expect tab.texts(css("h2")) == ["About Face"] and tab.is_visible("Throw the wrench")
}

test "a key that's still held when the game ends doesn't press the report's button" {
  set_time_limit(120s)
  (mission, title) = each((1, "Home with everything"), (3, "Adrift"))
  key = each("space", "enter")
  tab = open_game(mission: mission)
  tab.click("Fast forward")
  tab.focus(css("#throw"))
  tab.key_down(key)
  expect becomes_true(10s, () => tab.count(css(".report")) == 1)
  tab.key_repeat(key)
  tab.key_up(key)
  expect tab.texts(css(".report h3")) == [title]

  tab.press(key)
  expect tab.count(css(".report")) == 0
}

test "a slider that has the focus keeps its arrow keys" {
  tab = open_game()
  tab.press_in("Off center", "right")
  expect aim_readings(tab) == ["180°", "50%", "1 cm ↻"]
}

test "a throw in the middle of a drag ends the drag" {
  tab = open_game()
  tab.point_at(field, 100.0, 100.0)
  tab.pointer_down()
  tab.press("space")
  tab.point_at(field, 120.0, 100.0)
  tab.pointer_up()
  expect tab.is_visible("Stop time and aim")
}

test "fast forward runs three times as fast, and the help holds the game still" {
  tab = open_game()
  tab.set_frame_rate(20)
  wait(1s)
  tab.press("f")
  tab.press("d")
  wait(1.5s)
  expect air(tab) == "56 s"

  tab.click("How to play")
  wait(2s)
  tab.press("escape")
  expect air(tab) == "56 s"
  tab.click("Fast forward")
  wait(1s)
  expect air(tab) == "55 s"
}

test "Fast forward stays on through a report, a restart and another mission, until a reload" {
  tab = open_game()
  for key in ["f", "space"] { tab.press(key) }
  wait(3s)
  expect report_title(tab) == "Home with everything"
  tab.press("f")
  expect tab.attribute("Fast forward", "aria-pressed") == "true"
  for button in ["Restart", mission_button(2)] {
    tab.click(button)
    expect tab.attribute("Fast forward", "aria-pressed") == "true"
  }

  tab.reload()
  expect tab.attribute("Fast forward", "aria-pressed") == "false"
  expect tab.texts(css("h2")) == ["About Face"]
}
