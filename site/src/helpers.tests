// What the page's tests share.
import test_tabs { BrowserTab, css, open_tab }

// Opens the game at a low frame rate, so that a whole mission plays quickly.
pub fn open_game() -> BrowserTab {
  tab = open_tab("/")
  tab.set_frame_rate(4)
  tab
}

pub fn status(tab: BrowserTab) -> Text { tab.texts(css("#status")).join("") }
pub fn tool_places(tab: BrowserTab) -> List<Text> { tab.texts(css(".tool small")) }
pub fn aim_readings(tab: BrowserTab) -> List<Text> { tab.texts(css(".sliders .reading")) }
