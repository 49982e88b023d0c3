import test_tabs { css }
import ../helpers { notice, open_game }

with test_tabs

test "the help explains the timeline and lists its keys, and mission 5's briefing points to it" {
  tab = open_game(mission: 5)
  expect notice(tab).contains("Time slider")
  tab.click("How to play")
  expect tab.has_text(css(".help ul"), "Time slider")
  expect tab.has_text(css(".help dl"), "Back a tenth of a second")
  expect tab.texts(css(".help kbd kbd")).filter(key => key is "," | ".") == [",", "."]
}

test "the help explains Replace throw, and lists its key" {
  tab = open_game()
  tab.click("How to play")
  expect tab.has_text(css(".help ul"), "press Replace throw. The later throws are kept")
  expect tab.has_text(css(".help dl"), "Replace throw") and tab.texts(css(".help kbd kbd")).has("C")
}
