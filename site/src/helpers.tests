// What the page's tests share.
import test_tabs { BrowserTab, TestColor, css, open_blank_tab, open_tab, wait }

// Opening the game.

pub fn mission_button(number: Int) -> Text { css("nav button:nth-child({number})") }

// Opens the game at a low frame rate, so that a whole mission plays quickly.
pub fn open_game(mission: Int? = none) -> BrowserTab {
  tab = open_tab("/")
  tab.set_frame_rate(4)
  if mission is some(number) { tab.click(mission_button(number)) }
  tab
}

pub fn open_in(window: (Int, Int), has_touch: Bool) -> BrowserTab {
  tab = open_blank_tab()
  if has_touch { tab.add_touch_screen() }
  tab.visit("/")
  tab.set_frame_rate(4)
  tab.resize(window.0, window.1)
  tab
}

// Reading the page.

pub fn stars_saved(tab: BrowserTab) -> Int { tab.count(css("nav .earned")) }
pub fn report_title(tab: BrowserTab) -> Text { tab.texts(css(".report h3")).join("") }
pub fn time_reading(tab: BrowserTab) -> Text { tab.texts(css("#time")).join("") }
pub fn status(tab: BrowserTab) -> Text { tab.texts(css("#status")).join("") }
pub fn notice(tab: BrowserTab) -> Text { tab.texts(css("hgroup p")).join("") }
pub fn gauges(tab: BrowserTab) -> List<Text> { tab.texts(css(".gauge b")) }
pub fn tool_places(tab: BrowserTab) -> List<Text> { tab.texts(css(".tool small")) }
pub fn aim_readings(tab: BrowserTab) -> List<Text> { tab.texts(css(".sliders .reading")) }

pub fn has_ended(tab: BrowserTab, title: Str, reading: Str) -> Bool {
  report_title(tab) == title and time_reading(tab) == reading
}

pub fn is_home(tab: BrowserTab, reading: Str, brought_back: Str) -> Bool {
  report_title(tab).starts_with("Home")
    and time_reading(tab) == reading
    and tab.texts(css(".report p")).first() == "She brought back {brought_back}."
}

pub fn is_aiming_wrench(tab: BrowserTab, reading: Str, aimed: [Text]) -> Bool {
  time_reading(tab) == reading and tab.is_visible("Throw the wrench") and aim_readings(tab) == aimed
}

// The picture.

pub const field = css("#action")

// Where a point that's given in meters is on the canvas, in pixels.
pub fn pixel(tab: BrowserTab, x: F64, y: F64) -> (F64, F64) {
  scale = tab.bounding_box(field).width / 18.0
  (x * scale, y * scale)
}

pub fn paint_at(tab: BrowserTab, x: F64, y: F64) -> TestColor {
  (left, top) = pixel(tab, x, y)
  tab.color_at(field, left, top)
}

// Time.

pub const time_slider = css(".timeline input")

fn span(tab: BrowserTab) -> F64 {
  (tab.attribute(time_slider, "max") else "").to_float() else panic("Time has no end")
}

// Moves the pointer to where the Time slider's thumb is at this share of its range.
pub fn point_at_time(tab: BrowserTab, share: F64) {
  box = tab.bounding_box(time_slider)
  tab.point_at(time_slider, 8.0 + share * (box.width - 16.0), box.height / 2.0)
}

pub fn move_time(tab: BrowserTab, seconds: Str) { tab.type(time_slider, seconds) }

// Takes hold of the thumb where it is, and drags it to the right end.
pub fn drag_right(tab: BrowserTab) {
  now = tab.value(time_slider).to_float() else panic("Time has no value")
  point_at_time(tab, now / span(tab))
  tab.pointer_down()
  point_at_time(tab, 1.0)
  tab.pointer_up()
}

pub fn go_back(tab: BrowserTab, throws: Int) {
  for _ in 0..throws { tab.click("Previous throw") }
}

// The moments that the marks are labeled with. Each has to be drawn at its moment too.
pub fn marks(tab: BrowserTab) -> List<Text> {
  if tab.count(css(".mark")) == 0 { return [] }
  slider = tab.bounding_box(time_slider)
  var moments = List<Text>()
  for index, box in tab.bounding_boxes(css(".mark")) {
    label = tab.name_of(css(".mark:nth-child({index + 1})"))
    moment = label.strip_prefix("Throw at ") else panic("a mark is labeled {label}")
    seconds = moment.cut(' ').0.to_float() else panic("{moment} isn't a moment")
    share = (box.x + box.width / 2.0 - slider.x - 8.0) / (slider.width - 16.0)
    expect (share * span(tab) - seconds).abs() < 0.05
    moments.push(moment)
  }

  moments
}

// Throwing.

pub fn aim(tab: BrowserTab, tool: Str, direction: Int, strength: Int, offset: Int = 0) {
  tab.click(css("#{tool}"))
  tab.type("Direction", "{direction}")
  tab.type("Strength", "{strength}")
  tab.type("Off center", "{offset}")
}

pub fn throw_now(tab: BrowserTab, tool: Str, direction: Int, strength: Int, offset: Int = 0) {
  aim(tab, tool, direction, strength, offset: offset)
  tab.click("Throw the {tool}")
}

pub fn throw_at(
  tab: BrowserTab,
  seconds: Str,
  tool: Str,
  direction: Int,
  strength: Int,
  offset: Int = 0,
) {
  move_time(tab, seconds)
  throw_now(tab, tool, direction, strength, offset: offset)
}

// Whole runs.

// Throws A and B get her home in mission 5, at 14.7 s. With A at 60%, she's adrift at 19.5 s.
pub const aim_a: List<Text> = ["180°", "65%", "centered"]
pub const aim_b: List<Text> = ["270°", "45%", "25 cm ↻"]
pub const both_throws = "18 of 18 kg, after 2 throws"

pub fn throw_a(tab: BrowserTab, strength: Int = 65) { throw_now(tab, "wrench", 180, strength) }
pub fn throw_b(tab: BrowserTab) { throw_now(tab, "wrench", 270, 45, offset: 25) }

// Time is moved to the run's end, and keeps the focus.
pub fn end_of_mission_5(strength_of_a: Int = 65) -> BrowserTab {
  tab = open_game(mission: 5)
  throw_a(tab, strength: strength_of_a)
  move_time(tab, "4.0")
  throw_b(tab)
  move_time(tab, "50")
  tab
}

// She drifts the last of this run, so its report has the focus.
pub fn lose_mission_5(tab: BrowserTab) {
  tab.click(mission_button(5))
  throw_a(tab, strength: 60)
  move_time(tab, "4.0")
  throw_b(tab)
  move_time(tab, "19.4")
  tab.click("Drift")
  wait(1s)
  expect has_ended(tab, "Adrift", "19.5 s")
}

// Makes the four throws that get her home in mission 8, at 31.9 s. It comes to each one's moment by
// moving Time, or else by letting time run.
pub fn solve_mission_8(tab: BrowserTab, lets_time_run: Bool = false) {
  tab.click(mission_button(8))
  wait(1s)
  var now = 0
  for (second, tool, direction, strength, offset) in [
    (0, "drill", 90, 50, 0),
    (2, "wrench", 180, 40, 0),
    (15, "battery", 90, 30, 0),
    (27, "wrench", 90, 35, -29),
  ] {
    if lets_time_run { wait(1s * (second - now)) } else { move_time(tab, "{second}") }
    throw_now(tab, tool, direction, strength, offset: offset)
    now = second
  }
}
