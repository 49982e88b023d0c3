import test_tabs { BrowserTab, TestColor, wait }
import ../helpers {
  aim_readings, end_of_mission_5, field, mission_button, open_game, paint_at, pixel, status,
}

with test_tabs

const arrow = TestColor { r: 255, g: 200, b: 87, a: 255 }

test "the forecast says what would become of the tool and of her" {
  tab = open_game()
  expect status(tab) == "With this throw, the hammer comes back and she gets home."

  // The throw and the catch each give 54 kg m/s, to 72 kg in all.
  tab.type("Strength", "90")
  expect status(tab).ends_with("comes back and she arrives too fast at 1.50 m/s.")
  tab.click("Throw the hammer")
  wait(5s)
  expect status(tab) == "The airlock stays shut: she came in too fast at 1.50 m/s."

  tab.click("Undo")
  tab.type("Direction", "90")
  expect status(tab).ends_with("the hammer is lost and she drifts away.")
  tab.type("Strength", "50")
  expect status(tab).ends_with("the hammer is lost and she is still adrift after 20 seconds.")
}

test "her course is drawn opposite the throw, in green only if it gets her home" {
  tab = open_game()
  expect paint_at(tab, 11.0, 6.0).g > 200 and paint_at(tab, 11.0, 6.0).r < 120
  tab.type("Strength", "90")
  expect paint_at(tab, 11.0, 6.0).g < 140 and paint_at(tab, 11.0, 6.0).r > 240

  expect paint_at(tab, 7.0, 3.0).a == 0
  tab.type("Direction", "90")
  expect paint_at(tab, 7.0, 3.0).a > 100 and paint_at(tab, 11.0, 6.0).a == 0
}

test "the arrow shows the throw's direction, its strength and how far off center it is" {
  tab = open_game()
  expect paint_at(tab, 5.0, 6.0) == arrow and paint_at(tab, 3.6, 6.0) != arrow
  tab.type("Strength", "100")
  expect paint_at(tab, 3.6, 6.0) == arrow
  tab.type("Off center", "40")
  expect paint_at(tab, 5.0, 5.6) == arrow and paint_at(tab, 5.0, 6.0).a == 0
}

test "the last mission's first guided throw has no label on her boots or on the arrow" {
  set_time_limit(120s)
  tab = open_game()
  tab.resize(each(1280, 390), 800)
  tab.click(mission_button(8))
  tab.click("Show me")
  wait(1s)

  // She's at (2.8, 8.6), and throws straight down. "in 20 s" is blue.
  for step in 0..20 {
    expect paint_at(tab, 2.8, 9.8 + 0.04 * F64(step)) == arrow
    expect paint_at(tab, 2.3 + 0.05 * F64(step), 9.3)
      != TestColor { r: 127, g: 212, b: 255, a: 255 }
  }
}

test "she and the tool are drawn where they've drifted to" {
  tab = open_game()
  tab.type("Direction", "90")
  tab.type("Strength", "11")
  tab.set_frame_rate(20)
  tab.click("Throw the hammer")

  // The hammer goes down at 1.1 m/s from 6.3 m, and she goes up at 0.1 m/s from 6 m.
  wait(3s)
  expect paint_at(tab, 7.0, 9.6).a == 255 and paint_at(tab, 7.0, 8.0).a == 0
  tab.set_frame_rate(4)
  wait(17s)
  expect paint_at(tab, 7.0, 4.0).a == 255 and paint_at(tab, 7.0, 6.2).a == 0
}

fn point_at(tab: BrowserTab, x: F64, y: F64) {
  (left, top) = pixel(tab, x, y)
  tab.point_at(field, left, top)
}

test "dragging aims at the pointer, and letting go leaves the aim as it is" {
  tab = open_game()
  point_at(tab, 7.0, 8.0)
  expect aim_readings(tab) == ["180°", "50%", "centered"]
  tab.pointer_down()
  expect aim_readings(tab) == ["90°", "40%", "centered"]
  point_at(tab, 11.0, 2.0)
  tab.pointer_up()
  point_at(tab, 3.0, 3.0)
  expect aim_readings(tab) == ["315°", "100%", "centered"]
  expect tab.is_visible("Throw the hammer")
}

test "a key that leaves the moment ends a drag, and one that chooses a tool doesn't" {
  set_time_limit(240s)
  tab = end_of_mission_5()
  tab.click("Previous throw")
  point_at(tab, 12.0, 3.0)
  tab.pointer_down()
  key = each("z", "r", "d", ".", "c", "t")
  tab.press(key)
  left = aim_readings(tab)
  point_at(tab, 3.0, 10.0)
  expect (aim_readings(tab) == left) == (key != "t")
  if key == "t" { expect tab.is_visible("Throw the hammer") }
}

test "a touch stops time, and aiming still works after it's interrupted" {
  tab = open_game()
  tab.click("Drift")
  (left, top) = pixel(tab, 7.0, 11.0)
  tab.finger_down(field, left, top)
  tab.cancel_touch()
  expect tab.is_visible("Throw the hammer") and aim_readings(tab)[0] == "90°"

  tab.finger_down(field, left, top)
  tab.finger_move(field, left, 10.0)
  tab.finger_up()
  expect aim_readings(tab)[0] == "270°"
}

test "once she's home she goes inside, and undoing brings her out again" {
  tab = open_game()
  door = paint_at(tab, 14.65, 6.0)
  tab.click("Throw the hammer")
  wait(10s)
  expect paint_at(tab, 12.02, 5.9).a == 0 and paint_at(tab, 14.65, 6.0) != door
  tab.click("Undo")
  wait(1s)
  expect paint_at(tab, 7.0, 5.7).a == 255 and paint_at(tab, 14.65, 6.0) == door
}

test "her lamp shines the way she faces, and is green only when the handle is in its beam" {
  tab = open_game(mission: 3)
  lit = paint_at(tab, 6.3, 7.0)
  expect lit.a > 50 and lit.g > 200 and lit.r < 120
  expect paint_at(tab, 6.3, 5.0).a == 0

  tab.click(mission_button(7))
  expect paint_at(tab, 14.4, 4.0).a > 50 and paint_at(tab, 14.4, 4.0).r > 230
}
