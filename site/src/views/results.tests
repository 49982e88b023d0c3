import test_tabs { BrowserTab, css, role, wait }
import ../rules/missions { missions }
import ../helpers { open_game, status }

with test_tabs

fn report(tab: BrowserTab) -> List<Text> { tab.texts(css(".report h3, .report p")) }

// Wins the first mission, but lets go of a tool just before the end.
fn win_without(tab: BrowserTab, tool: Str) {
  tab.click("Throw the hammer")
  wait(6s)
  tab.click(css("#{tool}"))
  tab.type("Direction", "90")
  tab.type("Strength", "10")
  tab.click("Throw the {tool}")
  wait(3s)
}

test "a perfect run earns three stars, which are still there after a reload" {
  tab = open_game()
  tab.click("Throw the hammer")
  wait(8s)
  expect report(tab) == ["Home with everything", "She brought back 12 of 12 kg, after 1 throw."]
  expect tab.count(css(".report .earned")) == 3
  tab.click("Next mission")
  expect tab.texts(css("h2")) == ["About Face"]

  tab.reload()
  expect tab.texts(css("h2")) == ["About Face"]
  expect tab.is_visible(role(:button, "1: First Push, 3 stars"))
  expect tab.count(css("nav .earned")) == 3
}

test "a tool that's still in flight doesn't count, and a worse run doesn't replace a better one" {
  tab = open_game()
  win_without(tab, "flashlight")
  expect report(tab)
    == ["Home", "She brought back 10 of 12 kg, after 2 throws. All of it earns a third star."]
  expect tab.count(css("nav .earned")) == 2

  tab.click("Undo")
  tab.click("Drift")
  wait(3s)
  expect tab.count(css("nav .earned")) == 3

  tab.click("Restart")
  win_without(tab, "wrench")
  expect tab.count(css(".report .earned")) == 2 and tab.count(css("nav .earned")) == 3
}

test "less than half of the equipment earns one star" {
  tab = open_game()
  tab.click("Throw the hammer")
  wait(6s)

  // These two nearly cancel, and leave her with just the flashlight.
  for (tool, direction) in [("hammer", "90"), ("wrench", "270")] {
    tab.click(css("#{tool}"))
    tab.type("Direction", direction)
    tab.type("Strength", "10")
    tab.click("Throw the {tool}")
  }

  wait(3s)
  expect report(tab)
    == ["Home", "She brought back 2 of 12 kg, after 3 throws. Half of it earns a second star."]
  expect tab.count(css("nav .earned")) == 1
}

test "two tabs that play at the same time keep each other's stars" {
  (one, other) = (open_game(), open_game())
  other.click("2: About Face, 0 stars")
  other.type("Direction", "335")
  other.type("Strength", "65")
  other.type("Off center", "-3")
  one.click("Throw the hammer")
  other.click("Throw the wrench")
  wait(10s)
  expect one.count(css("nav .earned")) == 6 and other.count(css("nav .earned")) == 6
}

test "running out of air earns nothing, and the mission can be tried again" {
  tab = open_game()
  tab.click("7: Short of Breath, 0 stars")
  tab.click("Drift")
  wait(13s)
  expect report(tab)[0] == "Out of air" and tab.count(css("nav .earned")) == 0
  tab.click("Try again")
  expect tab.texts(css(".gauge b")) == ["0.00 m/s", "90° off", "24 kg", "12 s"]
}

test "if she doesn't brake, she bounces off the hatch and drifts away" {
  tab = open_game()
  tab.click("3: Hard Brake, 0 stars")
  tab.click("Drift")
  wait(6s)

  // She covers 8.45 m in just under five seconds, and turns 4° in each of them from 25°.
  expect status(tab).ends_with("too fast at 1.70 m/s and facing 45° off the handle.")
  wait(9s)
  expect report(tab)[0] == "Adrift"
}

test "progress that can't be read is treated as none" {
  tab = open_game()
  tab.store(:local, "progress", "\{\"best\": 7")
  tab.reload()
  expect tab.texts(css("h2")) == ["First Push"]
}

test "Show me sets up each throw, and earns no stars" {
  tab = open_game()
  tab.click("7: Short of Breath, 0 stars")
  tab.click("Show me")
  expect tab.count(css(".guided")) == 1
  for _ in 0..2 {
    tab.click("Throw the battery")
    wait(6s)
  }

  expect report(tab)[0] == "That's one way home" and tab.count(css("nav .earned")) == 0
  tab.click("Try it yourself")
  expect tab.count(css(".guided")) == 0
}

test "the last mission's report adds up the stars, and leads to a mission that lacks some" {
  set_time_limit(120s)
  tab = open_game()
  tab.store(:local, "progress", `{"best": {"First Push": 12, "About Face": 5}}`)
  tab.click("8: The Long Way Home, 0 stars")
  wait(1s)

  mission = missions[7]
  var tick = 0
  for cue in mission.solution {
    wait(1s * ((cue.tick - tick) / 120))
    tick = cue.tick
    tab.click(css("#{mission.setup.tools[cue.throw.slot].name}"))
    tab.type("Direction", "{cue.throw.aim.direction}")
    tab.type("Strength", "{cue.throw.aim.strength}")
    tab.type("Off center", "{cue.throw.aim.offset}")
    tab.click(css("#throw"))
  }

  wait(15s)
  expect report(tab)[1..] == [
    "She brought back 30 of 30 kg, after 4 throws.",
    "That was the last mission. You have 7 of 24 stars.",
  ]
  tab.click("Go out again")
  expect tab.texts(css("h2")) == ["Hard Brake"]
}
