import test_tabs { BrowserTab, css, role, wait }
import ../rules/missions { missions }
import ../helpers {
  aim, gauges, mission_button, open_game, solve_mission_8, stars_saved, status, throw_now,
}

with test_tabs

fn report(tab: BrowserTab) -> List<Text> { tab.texts(css(".report h3, .report p")) }

// Wins the first mission, but lets go of a tool just before the end.
fn win_without(tab: BrowserTab, tool: Str) {
  tab.click("Throw the hammer")
  wait(6s)
  throw_now(tab, tool, 90, 10)
  wait(3s)
}

test "each mission's button gives its number, its name and its stars, and opens it" {
  tab = open_game()
  for index, mission in missions {
    expect tab.name_of(mission_button(index + 1)) == "{index + 1}: {mission.name}, 0 stars"
    tab.click(mission_button(index + 1))
    expect tab.texts(css("h2")) == [mission.name]
  }
}

test "a perfect run earns three stars, which are still there after a reload" {
  tab = open_game()
  tab.click("Throw the hammer")
  wait(8s)
  expect report(tab) == ["Home with everything", "She brought back 12 of 12 kg, after 1 throw."]
  expect tab.count(css(".report .earned")) == 3
  tab.click("Next mission")
  expect tab.texts(css("h2")) == ["About Face"]

  tab.reload()
  expect tab.texts(css("h2")) == ["About Face"]
  expect tab.is_visible(role(:button, "1: First Push, 3 stars"))
  expect stars_saved(tab) == 3
}

test "a tool that's still in flight doesn't count, and a worse run doesn't replace a better one" {
  tab = open_game()
  win_without(tab, "flashlight")
  expect report(tab)
    == ["Home", "She brought back 10 of 12 kg, after 2 throws. All of it earns a third star."]
  expect stars_saved(tab) == 2

  tab.click("Undo")
  tab.click("Drift")
  wait(3s)
  expect stars_saved(tab) == 3

  tab.click("Restart")
  win_without(tab, "wrench")
  expect tab.count(css(".report .earned")) == 2 and stars_saved(tab) == 3
}

test "less than half of the equipment earns one star" {
  tab = open_game()
  tab.click("Throw the hammer")
  wait(6s)

  // These two nearly cancel, and leave her with just the flashlight.
  throw_now(tab, "hammer", 90, 10)
  throw_now(tab, "wrench", 270, 10)
  wait(3s)
  expect report(tab)
    == ["Home", "She brought back 2 of 12 kg, after 3 throws. Half of it earns a second star."]
  expect stars_saved(tab) == 1
}

test "two tabs that play at the same time keep each other's stars" {
  (one, other) = (open_game(), open_game())
  other.click(mission_button(2))
  aim(other, "wrench", 335, 65, offset: -3)
  one.click("Throw the hammer")
  other.click("Throw the wrench")
  wait(10s)
  expect stars_saved(one) == 6 and stars_saved(other) == 6
}

test "running out of air earns nothing, and the mission can be tried again" {
  tab = open_game(mission: 7)
  tab.click("Drift")
  wait(13s)
  expect report(tab)[0] == "Out of air" and stars_saved(tab) == 0
  tab.click("Try again")
  expect gauges(tab) == ["0.00 m/s", "90° off", "24 kg", "12 s"]
}

test "if she doesn't brake, she bounces off the hatch and drifts away" {
  tab = open_game(mission: 3)
  tab.click("Drift")
  wait(6s)

  // She covers 8.45 m in just under five seconds, and turns 4° in each of them from 25°.
  expect status(tab).ends_with("too fast at 1.70 m/s and facing 45° off the handle.")
  wait(9s)
  expect report(tab)[0] == "Adrift"
}

test "progress that can't be read is treated as none" {
  tab = open_game()
  tab.store(:local, "progress", "\{\"best\": 7")
  tab.reload()
  expect tab.texts(css("h2")) == ["First Push"]
}

test "Show me sets up each throw, and earns no stars" {
  tab = open_game(mission: 7)
  tab.click("Show me")
  expect tab.count(css(".guided")) == 1
  for _ in 0..2 {
    tab.click("Throw the battery")
    wait(6s)
  }

  expect report(tab)[0] == "That's one way home" and stars_saved(tab) == 0
  tab.click("Try it yourself")
  expect tab.count(css(".guided")) == 0
}

test "the last mission's report adds up the stars, and leads to a mission that lacks some" {
  set_time_limit(120s)
  tab = open_game()
  tab.store(:local, "progress", `{"best": {"First Push": 12, "About Face": 5}}`)
  solve_mission_8(tab, lets_time_run: true)
  wait(15s)
  expect report(tab)[1..] == [
    "She brought back 30 of 30 kg, after 4 throws.",
    "That was the last mission. You have 7 of 24 stars.",
  ]
  tab.click("Go out again")
  expect tab.texts(css("h2")) == ["Hard Brake"]
}
