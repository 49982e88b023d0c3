import test_tabs { BrowserTab, css, wait }
import ./helpers {
  aim_b, field, has_ended, is_aiming_wrench, lose_mission_5, mission_button, move_time, open_game,
  open_in, pixel, solve_mission_8, stars_saved, status, throw_a, time_reading, time_slider,
}

with test_tabs

test "README.md's worked mission goes as it says, however long the player takes to reach for Time" {
  set_time_limit(120s)
  tab = open_game(mission: 5)
  throw_a(tab)
  pause = each(0s, 3s, 30s)
  wait(pause)
  if pause == 3s {
    expect status(tab) == "She caught the wrench, for a second push."
  }

  move_time(tab, "4.0")
  for (slider, setting) in [("Direction", "270"), ("Strength", "45"), ("Off center", "25")] {
    tab.type(slider, setting)
  }

  expect is_aiming_wrench(tab, "4.0 s", aim_b)
  expect status(tab) == "With this throw, the wrench comes back and she gets home."
  tab.click("Throw the wrench")
  wait(11s)
  expect has_ended(tab, "Home with everything", "14.7 s") and stars_saved(tab) == 3
}

test "the sound stays off once it's turned off" {
  tab = open_game()
  expect tab.attribute("Sound", "aria-pressed") == "true"
  tab.click("Sound")
  tab.reload()
  expect tab.attribute("Sound", "aria-pressed") == "false"
}

test "the page fits a phone, even with four tools" {
  tab = open_game()
  tab.resize(360, 740)
  tab.click(mission_button(8))
  expect not tab.overflows_horizontally(css("html"))
}

// A finger on the picture aims, so it can scroll only from somewhere else.
test "in any window, the picture keeps its shape and leaves room to scroll by" {
  set_time_limit(120s)
  tab = open_game()
  for width in [320, 568, 667, 760, 761, 844, 1280, 2560] {
    for height in [300, 375, 480, 740, 1440] {
      tab.resize(width, height)
      picture = tab.bounding_box(field)
      expect picture.height <= 0.8 * F64(height) or picture.width <= 0.9 * F64(width)
      expect picture.height <= F64(height) and (picture.width - 1.5 * picture.height).abs() < 1.0
      expect picture == tab.bounding_box(css("#scenery")) and picture.width > 280.0
    }
  }
}

fn side_of_picture(tab: BrowserTab, target: Str) -> Text {
  (picture, box) = (tab.bounding_box(field), tab.bounding_box(target))
  if box.x >= picture.x + picture.width { return "beside" }
  if box.y >= picture.y + picture.height { return "under" }
  if box.y + box.height <= picture.y { "above" } else { "over" }
}

test "the layout changes at 560 and 760 pixels wide, and at 600 high" {
  tab = open_game()
  for (width, height, time, bag, briefing) in [
    (560, 600, "beside", "beside", "beside"),
    (760, 600, "beside", "beside", "beside"),
    (559, 600, "under", "under", "above"),
    (560, 601, "under", "under", "above"),
    (760, 601, "under", "under", "above"),
    (761, 601, "under", "beside", "beside"),
  ] {
    tab.resize(width, height)
    sides = [time_slider, css(".bag"), css("hgroup p")].map(target => side_of_picture(tab, target))
    expect sides == [time, bag, briefing]
  }
}

const needed_together = [field, css("#status"), css("#throw"), "Drift"]

fn is_on_screen(tab: BrowserTab, target: Str, window: (Int, Int)) -> Bool {
  box = tab.bounding_box(target)
  0.0 <= box.x <= F64(window.0) - box.width and 0.0 <= box.y <= F64(window.1) - box.height
}

test "in a wide window of any height, each mission opens with the game and its buttons in sight" {
  set_time_limit(240s)
  tab = open_game()
  phones = [(568, 320), (667, 375), (667, 300), (740, 360), (844, 390), (932, 430), (1024, 500)]
  for number in 1..=8 {
    tab.click(mission_button(number))

    // This has the longest name to go on Throw.
    if tab.count(css("#flashlight")) == 1 { tab.click(css("#flashlight")) }
    for window in phones[..] + [(800, 600), (800, 601), (1024, 601), (1280, 560), (1280, 800)] {
      tab.resize(window.0, window.1)
      for target in needed_together { expect is_on_screen(tab, target, window) }
      expect not tab.overflows_horizontally(css("html, .main"))
    }
  }
}

test "on a phone held sideways, a finger scrolls to the rest and the game stays in sight" {
  set_time_limit(120s)
  window = each((844, 390), (667, 375))
  tab = open_game()
  tab.resize(window.0, window.1)

  // With a run set aside, the status line is at its longest.
  for button in [
    mission_button(8),
    "Throw the drill",
    mission_button(8),
  ] {
    tab.click(button)
  }

  var unreached: List<Text> = [
    css(".bag"), "Direction", "Strength", "Off center", "Undo", css("dl"),
  ]
  for _ in 0..12 {
    for target in needed_together { expect is_on_screen(tab, target, window) }
    buttons = tab.bounding_box(css(".main"))
    unreached.retain(
      target => not is_on_screen(tab, target, window) or tab.bounding_box(target).overlaps(buttons)
    )

    tab.finger_down(css("#status"), 20.0, 20.0)
    tab.finger_move(css("#status"), 20.0, -40.0)
    tab.finger_up()
  }

  expect unreached.is_empty()
}

const time_controls: List<Text> = [
  time_slider,
  "Time down",
  "Time up",
  "Previous throw",
  "Next throw",
  "Replace throw",
]

test "at 1280 by 800, the timeline is on the screen with everything else" {
  set_time_limit(120s)
  tab = open_in((1280, 800), each(false, true))
  for number in 1..=8 {
    tab.click(mission_button(number))
    for target in time_controls + [css("h1"), css(".window"), css(".console")] {
      expect is_on_screen(tab, target, (1280, 800))
    }
  }
}

test "on a phone either way up, a mission opens with the game and its buttons in sight" {
  set_time_limit(120s)
  tab = open_in((390, 800), each(false, true))
  for number in [1, 5, 8] {
    tab.click(mission_button(number))
    for window in [(390, 800), (320, 640), (844, 390), (667, 375), (568, 320)] {
      tab.resize(window.0, window.1)
      for target in needed_together { expect is_on_screen(tab, target, window) }
      expect not tab.overflows_horizontally(css("html, .timeline, .main"))
    }
  }
}

test "in any window, Replace throw can be reached, and no label of the timeline is cut off" {
  set_time_limit(120s)
  tab = open_in((390, 800), each(false, true))
  tab.click(mission_button(8))

  // This is the widest that Time reads.
  tab.type(time_slider, "70")
  tab.click("Drift")
  expect test_tabs.becomes_true(1s, () => time_reading(tab) != "70.0 s")
  tab.click("Stop time and aim")
  expect time_reading(tab) == "70.25 s"
  for window in [
    (390, 800), (844, 390), (667, 375), (320, 640), (568, 320), (430, 900), (800, 601),
  ] {
    tab.resize(window.0, window.1)
    tab.scroll_by(css("#status"), 0.0, -1000.0)
    if not is_on_screen(tab, "Replace throw", window) { tab.scroll_by(css("#status"), 0.0, 100.0) }
    expect is_on_screen(tab, "Replace throw", window)
    expect not tab.overflows_horizontally(css("html, .timeline, .heading, .heading button"))
    labels = tab.bounding_boxes(css(".heading button span"))
    for index, button in tab.bounding_boxes(css(".heading button")) {
      expect labels[index].width <= button.width and labels[index].height <= button.height
    }
  }
}

test "on a phone either way up, the whole picture is in sight while a finger drags Time" {
  set_time_limit(240s)
  window = each((390, 800), (375, 667), (844, 390), (667, 375))
  tab = open_in(window, true)

  // The report takes the focus, which scrolls the page down.
  tab.click("Throw the hammer")
  wait(8s)
  if not is_on_screen(tab, time_slider, window) { tab.scroll_by(css(".report"), 0.0, -1000.0) }
  width = tab.bounding_box(time_slider).width
  tab.finger_down(time_slider, 8.0 + (width - 16.0) * 7.2 / 60.0, 14.0)
  for (x, reading) in [(0.0, "0.0 s"), (width, "7.2 s"), (0.0, "0.0 s")] {
    tab.finger_move(time_slider, x, 14.0)
    expect time_reading(tab) == reading
    expect is_on_screen(tab, field, window) and is_on_screen(tab, time_slider, window)
  }

  tab.finger_up()
  expect is_on_screen(tab, "Replay", window)
  expect not tab.overflows_horizontally(css("html, .timeline, .main"))
}

const phone_windows = [(390, 664), (375, 553), (390, 800), (844, 390), (667, 375)]

fn is_opening_in_sight(tab: BrowserTab, window: (Int, Int)) -> Bool {
  buttons = tab.bounding_box(css(".main"))
  is_on_screen(tab, css(".main"), window)
    and [css("h2"), css("hgroup p"), field].all(
      target => is_on_screen(tab, target, window) and not tab.bounding_box(target).overlaps(buttons)
    )
}

test "on a phone, Next mission and Try again open with the name, briefing and picture in sight" {
  set_time_limit(240s)
  window = each(phone_windows)
  tab = open_in(window, true)
  tab.tap("Throw the hammer")
  wait(8s)
  tab.tap("Next mission")
  expect tab.texts(css("h2")) == ["About Face"] and is_opening_in_sight(tab, window)

  lose_mission_5(tab)
  tab.tap("Try again")
  expect tab.texts(css("h2")) == ["Round the Corner"] and is_opening_in_sight(tab, window)
}

type Outcome = won | won_last | guided | adrift | out_of_air

fn play_to(tab: BrowserTab, outcome: Outcome) {
  match outcome {
    :won => tab.click("Throw the hammer")
    :won_last => solve_mission_8(tab)
    :guided => for button in ["Show me", "Throw the hammer"] { tab.click(button) }
    :adrift => tab.click(mission_button(3))
    :out_of_air => tab.click(mission_button(7))
  }

  move_time(tab, tab.attribute(time_slider, "max") else panic("Time has no end"))
}

test "whatever any report starts, by its button or by Space, opens as that mission first does" {
  set_time_limit(240s)
  (outcome, is_by_key) = (each(Outcome.all), each(false, true))
  tab = open_in(if is_by_key { (667, 375) } else { (375, 553) }, true)
  play_to(tab, outcome)
  tab.scroll_by(css(".report"), 0.0, 1000.0)
  if is_by_key { tab.press("space") } else { tab.tap(css(".report button")) }
  wait(1s)
  expect tab.count(css(".report")) == 0
  opening = css("hgroup, #action, .main")
  (name, places) = (tab.texts(css("h2")), tab.bounding_boxes(opening))

  number = tab.texts(css("nav [aria-pressed=true]")).join("").to_int() else panic("none is open")
  tab.scroll_by(css("#status"), 0.0, -1000.0)
  for opened in [4, number] { tab.click(mission_button(opened)) }
  expect (tab.texts(css("h2")), tab.bounding_boxes(opening)) == (name, places)
}

// The text has the aim, the moment and whether time runs. The values are where the thumbs are.
fn all_that_shows(tab: BrowserTab) -> List<Text> {
  tab.texts(css("section"))
    + ["Time", "Direction", "Strength", "Off center"].map(name => tab.value(name))
}

// Each is the points that a finger passes, from where it lands. The second is nearly as much
// sideways as down, and the third sets off sideways and turns.
const swipes: List<List<(F64, F64)>> = [
  [(0.0, 28.0)],
  [(-27.5, 28.0)],
  [(-9.0, 0.0), (-9.0, 28.0), (-60.0, 28.0)],
]

// The picture and Time keep a finger to themselves, so they're left out.
test "a swipe that scrolls changes nothing, whichever control it starts on" {
  set_time_limit(240s)
  (controls, swipe) =
    each(("section button", 0), (".console input", 0), (".console input", 1), (".console input", 2))

  tab = open_in((390, 800), true)
  for step in [mission_button(8), "Throw the drill"] { tab.click(step) }
  before = all_that_shows(tab)
  tab.scroll_by(css("#status"), 0.0, 1000.0)
  game = tab.bounding_box(css(".game"))
  for box in tab.bounding_boxes(css(controls)) {
    (x, y) = ((box.x + 0.9 * box.width).round(), (box.y + box.height / 2.0).round() - game.y)
    tab.finger_down(css(".game"), x, y)
    for (right, down) in swipes[swipe] {
      scrolled = tab.bounding_box(css(".game")).y - game.y
      tab.finger_move(css(".game"), x + right, y + down - scrolled)
    }

    tab.finger_up()
    expect tab.bounding_box(css(".game")).y > game.y and all_that_shows(tab) == before
    tab.scroll_by(css("#status"), 0.0, 1000.0)
  }
}

test "each mission paints its own station" {
  tab = open_game()
  (left, top) = pixel(tab, 2.8, 10.5)
  expect tab.color_at(css("#scenery"), left, top).r < 150
  tab.click(mission_button(2))
  expect tab.color_at(css("#scenery"), left, top).r > 150
}

test "clicking and typing at random breaks nothing" {
  set_time_limit(120s)
  open_game().run_random_steps(60)
}
