import test_tabs { BrowserTab, css }
import ./helpers { field, open_game, pixel }

with test_tabs

test "the sound stays off once it's turned off" {
  tab = open_game()
  expect tab.attribute("Sound", "aria-pressed") == "true"
  tab.click("Sound")
  tab.reload()
  expect tab.attribute("Sound", "aria-pressed") == "false"
}

test "the page fits a phone, even with four tools" {
  tab = open_game()
  tab.resize(360, 740)
  tab.click("8: The Long Way Home, 0 stars")
  expect not tab.overflows_horizontally(css("html"))
}

// A finger on the picture aims, so it can scroll only from somewhere else.
test "in any window, the picture keeps its shape and leaves room to scroll by" {
  set_time_limit(120s)
  tab = open_game()
  for width in [320, 568, 667, 760, 761, 844, 1280, 2560] {
    for height in [300, 375, 480, 740, 1440] {
      tab.resize(width, height)
      picture = tab.bounding_box(field)
      expect picture.height <= 0.8 * F64(height) or picture.width <= 0.9 * F64(width)
      expect picture.height <= F64(height) and (picture.width - 1.5 * picture.height).abs() < 1.0
      expect picture == tab.bounding_box(css("#scenery")) and picture.width > 280.0
    }
  }
}

const needed_together = [field, css("#status"), css("#throw"), "Drift"]

fn is_on_screen(tab: BrowserTab, target: Str, window: (Int, Int)) -> Bool {
  box = tab.bounding_box(target)
  0.0 <= box.x <= F64(window.0) - box.width and 0.0 <= box.y <= F64(window.1) - box.height
}

test "a phone held sideways shows the picture, the status line, Throw and Drift together" {
  window = each((844, 390), (667, 375))
  tab = open_game()
  tab.resize(window.0, window.1)
  tab.click("8: The Long Way Home, 0 stars")
  for target in needed_together { expect is_on_screen(tab, target, window) }
}

test "each mission paints its own station" {
  tab = open_game()
  (left, top) = pixel(tab, 2.8, 10.5)
  expect tab.color_at(css("#scenery"), left, top).r < 150
  tab.click("2: About Face, 0 stars")
  expect tab.color_at(css("#scenery"), left, top).r > 150
}

test "clicking and typing at random breaks nothing" {
  set_time_limit(120s)
  open_game().run_random_steps(60)
}
