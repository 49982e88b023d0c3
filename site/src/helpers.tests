// What the page's tests share.
import test_tabs { BrowserTab, TestColor, css, open_blank_tab, open_tab, wait }

pub fn mission_button(number: Int) -> Text { css("nav button:nth-child({number})") }

// Opens the game at a low frame rate, so that a whole mission plays quickly.
pub fn open_game(mission: Int? = none) -> BrowserTab {
  tab = open_tab("/")
  tab.set_frame_rate(4)
  if mission is some(number) { tab.click(mission_button(number)) }
  tab
}

pub fn open_in(window: (Int, Int), has_touch: Bool) -> BrowserTab {
  tab = open_blank_tab()
  if has_touch { tab.add_touch_screen() }
  tab.visit("/")
  tab.set_frame_rate(4)
  tab.resize(window.0, window.1)
  tab
}

pub fn stars_saved(tab: BrowserTab) -> Int { tab.count(css("nav .earned")) }
pub fn report_title(tab: BrowserTab) -> Text { tab.texts(css(".report h3")).join("") }
pub fn time_reading(tab: BrowserTab) -> Text { tab.texts(css("#time")).join("") }
pub fn status(tab: BrowserTab) -> Text { tab.texts(css("#status")).join("") }
pub fn notice(tab: BrowserTab) -> Text { tab.texts(css("hgroup p")).join("") }
pub fn gauges(tab: BrowserTab) -> List<Text> { tab.texts(css(".gauge b")) }
pub fn tool_places(tab: BrowserTab) -> List<Text> { tab.texts(css(".tool small")) }
pub fn aim_readings(tab: BrowserTab) -> List<Text> { tab.texts(css(".sliders .reading")) }

pub const field = css("#action")
pub const time_slider = css(".timeline input")

// Where a point that's given in meters is on the canvas, in pixels.
pub fn pixel(tab: BrowserTab, x: F64, y: F64) -> (F64, F64) {
  scale = tab.bounding_box(field).width / 18.0
  (x * scale, y * scale)
}

pub fn paint_at(tab: BrowserTab, x: F64, y: F64) -> TestColor {
  (left, top) = pixel(tab, x, y)
  tab.color_at(field, left, top)
}

// Moves the pointer to where the Time slider's thumb is at this share of its range.
pub fn point_at_time(tab: BrowserTab, share: F64) {
  box = tab.bounding_box(time_slider)
  tab.point_at(time_slider, 8.0 + share * (box.width - 16.0), box.height / 2.0)
}

pub fn move_time(tab: BrowserTab, seconds: Str) { tab.type(time_slider, seconds) }

pub fn aim(tab: BrowserTab, tool: Str, direction: Int, strength: Int, offset: Int = 0) {
  tab.click(css("#{tool}"))
  tab.type("Direction", "{direction}")
  tab.type("Strength", "{strength}")
  tab.type("Off center", "{offset}")
}

pub fn throw_now(tab: BrowserTab, tool: Str, direction: Int, strength: Int, offset: Int = 0) {
  aim(tab, tool, direction, strength, offset: offset)
  tab.click("Throw the {tool}")
}

pub fn throw_at(
  tab: BrowserTab,
  seconds: Str,
  tool: Str,
  direction: Int,
  strength: Int,
  offset: Int = 0,
) {
  move_time(tab, seconds)
  throw_now(tab, tool, direction, strength, offset: offset)
}

// Makes the four throws that get her home in mission 8, at 31.9 s. It comes to each one's moment by
// moving Time, or else by letting time run.
pub fn solve_mission_8(tab: BrowserTab, lets_time_run: Bool = false) {
  tab.click(mission_button(8))
  wait(1s)
  var now = 0
  for (second, tool, direction, strength, offset) in [
    (0, "drill", 90, 50, 0),
    (2, "wrench", 180, 40, 0),
    (15, "battery", 90, 30, 0),
    (27, "wrench", 90, 35, -29),
  ] {
    if lets_time_run { wait(1s * (second - now)) } else { move_time(tab, "{second}") }
    throw_now(tab, tool, direction, strength, offset: offset)
    now = second
  }
}

// Mission 5's run that's adrift at 19.5 s. She drifts the last of it, so its report has the focus.
pub fn lose_mission_5(tab: BrowserTab) {
  tab.click(mission_button(5))
  throw_at(tab, "0", "wrench", 180, 60)
  throw_at(tab, "4.0", "wrench", 270, 45, offset: 25)
  move_time(tab, "19.4")
  tab.click("Drift")
  wait(1s)
  expect report_title(tab) == "Adrift" and time_reading(tab) == "19.5 s"
}
