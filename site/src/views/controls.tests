import test_tabs { BrowserTab, css, wait }
import ../helpers {
  aim_readings, lose_mission_5, mission_button, move_time, notice, open_game, open_in, report_title,
  status, throw_now, time_reading, tool_places,
}

with test_tabs

test "the first throw bounces back, is caught and brings her home" {
  tab = open_game()
  expect tab.texts(css(".tool"))
    == ["Hammer 6 kg in the bag", "Wrench 4 kg in the bag", "Flashlight 2 kg in the bag"]
  tab.click("Throw the hammer")
  expect tool_places(tab) == ["in flight", "in the bag", "in the bag"]
  expect tab.is_disabled(css("#hammer"))
  wait(2s)
  expect status(tab) == "She caught the hammer, for a second push."
  expect tool_places(tab) == ["in the bag", "in the bag", "in the bag"]
  wait(6s)
  expect status(tab) == "She has the handle. Welcome home."
}

test "a tool thrown into open space is lost, until the throw is undone" {
  tab = open_game()
  expect tab.is_disabled("Undo")
  throw_now(tab, "wrench", 90, 80, offset: -12)
  wait(2s)
  expect tool_places(tab) == ["in the bag", "lost", "in the bag"]
  expect status(tab) == "The wrench is lost."

  tab.type("Direction", "10")
  expect tab.is_visible("Throw the flashlight")
  tab.click("Undo")
  expect tab.is_visible("Throw the wrench")
  expect aim_readings(tab) == ["90°", "80%", "12 cm ↺"]
}

test "a tool hangs in flight while the next throw is aimed" {
  tab = open_game()
  tab.double_click("Throw the hammer")
  wait(3s)
  expect tool_places(tab) == ["in flight", "in the bag", "in the bag"]
  tab.click("Drift")
  wait(2s)
  expect tool_places(tab) == ["in the bag", "in the bag", "in the bag"]
}

test "with an empty bag there's nothing to aim, until a restart" {
  tab = open_game()
  tab.type("Direction", "90")
  for _ in 0..5 { tab.click(css("#throw")) }
  expect tab.is_disabled("The bag is empty") and tab.is_disabled("Strength")
  tab.click("Restart")
  expect tool_places(tab) == ["in the bag", "in the bag", "in the bag"]
  expect aim_readings(tab) == ["180°", "50%", "centered"]
}

test "the buttons beside a slider move it by one step" {
  tab = open_game()
  for button in ["Direction down", "Strength up", "Strength up", "Off center up"] {
    tab.click(button)
  }

  expect aim_readings(tab) == ["179°", "52%", "1 cm ↻"]
}

fn click_twice_on_one_spot(tab: BrowserTab, button: Str, pause: Duration) {
  tab.hover(button)
  for gap in [pause, 1s] {
    tab.pointer_down()
    tab.pointer_up()
    wait(gap)
  }
}

fn is_stopped_at_start(tab: BrowserTab) -> Bool {
  time_reading(tab) == "0.0 s" and tab.is_enabled("Drift") and tab.count(css(".mark")) == 0
}

test "two clicks on Undo at a lost run's report take back two throws" {
  set_time_limit(240s)
  window = each((1280, 800), (1366, 657), (1920, 950), (844, 390), (390, 800))
  tab = open_in(window, window.0 < 1000)
  lose_mission_5(tab)
  click_twice_on_one_spot(tab, "Undo", each(800ms, 150ms))
  expect is_stopped_at_start(tab) and aim_readings(tab) == ["180°", "60%", "centered"]
}

test "two clicks on Restart or Show me at a lost run's report leave that run for Undo" {
  set_time_limit(120s)
  tab = open_in((1280, 800), false)
  lose_mission_5(tab)
  button = each("Restart", "Show me")
  click_twice_on_one_spot(tab, button, 800ms)
  expect is_stopped_at_start(tab)
  expect notice(tab).contains("Time stops at each throw") == (button == "Show me")
  tab.click("Undo")
  expect report_title(tab) == "Adrift" and tab.count(css(".mark")) == 2
}

fn page_height(tab: BrowserTab) -> F64 { tab.bounding_box(css(".game")).height }

test "the page keeps its height after Restart and Undo, until another mission is opened" {
  set_time_limit(120s)
  tab = open_in((390, 800), true)
  tab.tap(mission_button(3))
  at_first = page_height(tab)
  throw_now(tab, "drill", 180, 10)
  move_time(tab, "40")
  tab.tap("Restart")
  held = page_height(tab)
  tab.tap("Undo")
  expect page_height(tab) == held and held > at_first
  for number in [4, 3] { tab.tap(mission_button(number)) }
  expect page_height(tab) == at_first
}

// Puts a finger nine tenths of the way along a slider's track, and gives that point.
fn touch_track(tab: BrowserTab, slider: Str) -> (F64, F64) {
  box = tab.bounding_box(slider)
  (x, y) = (0.9 * box.width, box.height / 2.0)
  tab.finger_down(slider, x, y)
  (x, y)
}

// Returns whether the page scrolled.
fn swipe_from_track(tab: BrowserTab, slider: Str, down: F64) -> Bool {
  (x, y) = touch_track(tab, slider)
  before = tab.bounding_box(slider)
  tab.finger_move(slider, x, y + down)
  tab.finger_up()
  tab.bounding_box(slider) != before
}

fn mission_8_scrolled(window: (Int, Int)) -> BrowserTab {
  tab = open_in(window, true)
  tab.click(mission_button(8))
  tab.scroll_by(css("#status"), 0.0, 140.0)
  tab
}

test "a swipe up from Direction's track scrolls the page, and leaves the aim" {
  tab = mission_8_scrolled((844, 390))
  expect swipe_from_track(tab, "Direction", -80.0)
  expect aim_readings(tab)[0] == "162°" and tab.value("Direction") == "162"
}

test "a swipe down leaves a slider as it is, and a tap or a drag along it still sets it" {
  set_time_limit(120s)
  tab = mission_8_scrolled((390, 800))
  for slider in ["Strength", "Off center"] { expect swipe_from_track(tab, slider, 60.0) }
  expect aim_readings(tab) == ["162°", "50%", "centered"]

  (_, y) = touch_track(tab, "Strength")
  tab.finger_up()
  expect aim_readings(tab)[1] == "95%"

  // The aim follows the finger before it lifts.
  _ = touch_track(tab, "Strength")
  tab.finger_move("Strength", 0.0, y)
  expect aim_readings(tab)[1] == "10%"
  tab.finger_up()
  expect aim_readings(tab) == ["162°", "10%", "centered"]
}

test "a slider still follows the keys and the mouse after a finger has scrolled from it" {
  set_time_limit(120s)
  tab = mission_8_scrolled((390, 800))
  expect swipe_from_track(tab, "Strength", 60.0)
  tab.press_in("Strength", "right")
  expect aim_readings(tab)[1] == "51%"
  tab.hover("Strength")
  tab.pointer_down()
  tab.point_at("Strength", 0.0, 5.0)
  expect aim_readings(tab)[1] == "10%"
}
