// Straying from a guided run, as the player sees it.
import test_tabs { BrowserTab, css, wait }
import ./helpers { aim_readings, gauges, notice, open_game }

with test_tabs

fn open_numbered(number: Int) -> BrowserTab {
  tab = open_game()
  tab.click(css("nav button:nth-child({number})"))
  tab
}

fn is_promising(tab: BrowserTab) -> Bool { notice(tab).contains("Time stops at each throw") }

fn has_let_go(tab: BrowserTab) -> Bool {
  notice(tab) == "The guide has let go, and Show me starts it again. This run earns no stars."
}

fn stars_saved(tab: BrowserTab) -> Int { tab.count(css("nav .earned")) }
fn report_title(tab: BrowserTab) -> Text { tab.texts(css(".report h3")).join("") }

test "the guide says that it has let go after a different throw, and Undo hands the run back to it" {
  set_time_limit(120s)
  tab = open_numbered(5)
  tab.click("Show me")
  tab.click("Strength up")
  expect is_promising(tab) and aim_readings(tab)[1] == "66%"
  tab.click("Throw the wrench")
  expect has_let_go(tab)
  wait(6s)
  expect tab.is_visible("Stop time and aim") and has_let_go(tab)

  tab.click("Undo")
  expect is_promising(tab) and aim_readings(tab) == ["180°", "65%", "centered"]
  tab.click("Throw the wrench")
  wait(6s)
  expect is_promising(tab) and gauges(tab)[3] == "46 s"
  tab.click("Throw the wrench")
  wait(15s)
  expect report_title(tab) == "That's one way home" and stars_saved(tab) == 0
}

test "the guide says that it has let go once time moves past its throw" {
  tab = open_numbered(5)
  tab.click("Show me")
  tab.click("Drift")
  wait(0.5s)
  expect has_let_go(tab)
  tab.click("Show me")
  expect is_promising(tab)
}
