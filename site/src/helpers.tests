// What the page's tests share.
import test_tabs { BrowserTab, TestColor, css, open_tab }

// Opens the game at a low frame rate, so that a whole mission plays quickly.
pub fn open_game() -> BrowserTab {
  tab = open_tab("/")
  tab.set_frame_rate(4)
  tab
}

pub fn status(tab: BrowserTab) -> Text { tab.texts(css("#status")).join("") }
pub fn notice(tab: BrowserTab) -> Text { tab.texts(css("hgroup p")).join("") }
pub fn gauges(tab: BrowserTab) -> List<Text> { tab.texts(css(".gauge b")) }
pub fn tool_places(tab: BrowserTab) -> List<Text> { tab.texts(css(".tool small")) }
pub fn aim_readings(tab: BrowserTab) -> List<Text> { tab.texts(css(".sliders .reading")) }

pub const field = css("#action")

// Where a point that's given in meters is on the canvas, in pixels.
pub fn pixel(tab: BrowserTab, x: F64, y: F64) -> (F64, F64) {
  scale = tab.bounding_box(field).width / 18.0
  (x * scale, y * scale)
}

pub fn paint_at(tab: BrowserTab, x: F64, y: F64) -> TestColor {
  (left, top) = pixel(tab, x, y)
  tab.color_at(field, left, top)
}
