// Straying from a guided run and taking back a restart, as the player sees them.
import test_tabs { BrowserTab, css, wait }
import ./helpers {
  aim_readings, gauges, mission_button, notice, open_game, paint_at, report_title, stars_saved,
  status, throw_a, throw_now, tool_places,
}

with test_tabs

fn is_promising(tab: BrowserTab) -> Bool { notice(tab).contains("Time stops at each throw") }

fn has_let_go(tab: BrowserTab) -> Bool {
  notice(tab) == "The guide has let go, and Show me starts it again. This run earns no stars."
}

test "the guide says that it has let go after a different throw, and Undo hands the run back to it" {
  set_time_limit(120s)
  tab = open_game(mission: 5)
  tab.click("Show me")
  tab.click("Strength up")
  expect is_promising(tab) and aim_readings(tab)[1] == "66%"
  tab.click("Throw the wrench")
  expect has_let_go(tab)
  wait(6s)
  expect tab.is_visible("Stop time and aim") and has_let_go(tab)

  tab.click("Undo")
  expect is_promising(tab) and aim_readings(tab) == ["180°", "65%", "centered"]
  tab.click("Throw the wrench")
  wait(6s)
  expect is_promising(tab) and gauges(tab)[3] == "46 s"
  tab.click("Throw the wrench")
  wait(15s)
  expect report_title(tab) == "That's one way home" and stars_saved(tab) == 0
}

test "the guide says that it has let go once time moves past its throw" {
  tab = open_game(mission: 5)
  tab.click("Show me")
  tab.click("Drift")
  wait(0.5s)
  expect has_let_go(tab)
  tab.click("Show me")
  expect is_promising(tab)
}

fn offers_a_run(tab: BrowserTab) -> Bool {
  status(tab).ends_with(" Undo brings back your last run.")
}

test "Undo brings a run back after R is pressed twice, and can then take back its throw" {
  tab = open_game(mission: 5)
  at_start = gauges(tab)
  throw_a(tab)
  wait(3s)
  tab.click("Stop time and aim")
  before = (gauges(tab), tool_places(tab), aim_readings(tab), status(tab))
  expect before.0 != at_start and not offers_a_run(tab)

  for _ in 0..2 {
    tab.press("r")
    expect gauges(tab) == at_start and offers_a_run(tab)
    expect status(tab).starts_with("With this throw, the hammer")
  }

  tab.click("Undo")
  wait(2s)
  expect (gauges(tab), tool_places(tab), aim_readings(tab), status(tab)) == before
  tab.click("Undo")
  expect gauges(tab) == at_start and aim_readings(tab) == ["180°", "65%", "centered"]
  expect tab.is_visible("Throw the wrench") and tab.is_disabled("Undo")
}

test "a run that's brought back from any kind of restart still earns its stars" {
  set_time_limit(120s)
  tab = open_game()
  briefing = notice(tab)
  tab.click("Throw the hammer")
  wait(2s)
  tab.click(each("Show me", "Restart", mission_button(1)))
  expect offers_a_run(tab)
  tab.click("Undo")
  expect notice(tab) == briefing
  tab.click("Drift")
  wait(7s)
  expect report_title(tab) == "Home with everything" and stars_saved(tab) == 3
}

test "a guided run that's brought back earns no stars" {
  tab = open_game()
  tab.click("Show me")
  tab.click("Throw the hammer")
  expect notice(tab).contains("That was its last throw")
  wait(2s)
  for button in ["Restart", "Undo", "Drift"] { tab.click(button) }
  wait(7s)
  expect report_title(tab) == "That's one way home" and stars_saved(tab) == 0

  for button in ["Try it yourself", "Undo"] { tab.click(button) }
  expect report_title(tab) == "That's one way home" and stars_saved(tab) == 0
}

test "a guided run comes back with its guide, unless it had strayed" {
  set_time_limit(120s)
  tab = open_game(mission: 5)
  for button in ["Show me", "Throw the wrench", "Restart", "Undo", "Drift"] { tab.click(button) }
  wait(6s)
  expect is_promising(tab) and gauges(tab)[3] == "46 s"

  for button in ["Strength up", "Throw the wrench", "Show me"] { tab.click(button) }
  expect is_promising(tab)
  tab.click("Undo")
  expect has_let_go(tab)
}

test "a run that had ended comes back with its report and its last news" {
  set_time_limit(120s)
  tab = open_game(mission: 7)
  throw_now(tab, "wrench", 270, 30)
  wait(13s)
  for button in ["Try again", "Drift", "Undo"] { tab.click(button) }
  expect report_title(tab) == "Out of air" and tool_places(tab)[2] == "lost"
  expect status(tab) == "Her air has run out."

  tab.click("Undo")
  expect gauges(tab)[3] == "12 s" and aim_readings(tab) == ["270°", "30%", "centered"]
  expect tab.is_visible("Throw the wrench")
}

test "a run that was won comes back with her inside the airlock" {
  set_time_limit(120s)
  tab = open_game()
  tab.click("Throw the hammer")
  wait(10s)
  doorway = paint_at(tab, 14.65, 6.0)
  tab.press("r")
  wait(1s)
  expect paint_at(tab, 14.65, 6.0) != doorway
  tab.press("z")
  wait(0.25s)
  expect paint_at(tab, 14.65, 6.0) == doorway and report_title(tab) == "Home with everything"
}

test "the next throw, another mission or a reload forgets the run that was set aside" {
  set_time_limit(120s)
  tab = open_game()
  for button in ["Throw the hammer", "Restart"] { tab.click(button) }
  expect tab.is_enabled("Undo") and offers_a_run(tab)
  steps = each(
    ["Throw the hammer", "Undo"],
    [mission_button(2), mission_button(1)],
    ["reload", "Restart"],
  )

  for step in steps {
    if step == "reload" { tab.reload() } else { tab.click(step) }
  }

  expect tab.is_disabled("Undo") and not offers_a_run(tab)
  expect gauges(tab) == ["0.00 m/s", "0° off", "12 kg", "60 s"]
}
