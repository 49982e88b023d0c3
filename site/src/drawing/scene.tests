// A player steers by the picture, so these measure its markings against the rules, in pixels.
import test_tabs { BrowserTab, TestColor, css }
import vectors { vec2 }
import ../helpers { mission_button, open_game }
import ../rules/missions { missions }
import ../rules/station { Part }
import ../rules/units { Point }

with test_tabs

type Picture { tab: BrowserTab, pixels_per_meter: F64 }

fn in_every_mission(measure: fn(Picture, Setup)) {
  tab = open_game()
  picture = Picture { tab, pixels_per_meter: tab.bounding_box(css("#scenery")).width / 18.0 }
  for index, mission in missions {
    tab.click(mission_button(index + 1))
    measure(picture, mission.setup)
  }
}

fn Picture.color(self, layer: Str, point: Point) -> TestColor {
  @tab.color_at(css(layer), point.x * @pixels_per_meter, point.y * @pixels_per_meter)
}

fn Picture.is_green(self, point: Point) -> Bool {
  color = @color("#scenery", point)
  color.g > 190 and color.r < 120 and color.b < 190
}

test "the green ring is 1.25 m from the handle" {
  set_time_limit(120s)
  in_every_mission((picture, setup) => {
    lock = setup.airlock
    rays = List.filled_by(8, step => toward(lock.outward - 70.0 + 20.0 * F64(step)))

    // The ring is dashed, and 4 cm wide.
    expect rays.count(ray => picture.is_green(lock.handle.point() + ray * 1.25)) >= 3
    for meters in [1.21, 1.29] {
      expect not rays.any(ray => picture.is_green(lock.handle.point() + ray * meters))
    }
  })
}

// What the sign says is proved, in hatch.stet.
test "both limits show on the sign, with nothing drawn over them" {
  set_time_limit(120s)
  in_every_mission((picture, setup) => {
    lock = setup.airlock
    sign = doorway(lock) + if lock.outward == 270.0 { vec2(1.9, 0.0) } else { vec2(0.0, -1.65) }
    for row in [0.02, 0.36] {
      points = List.filled_by(40, step => sign + vec2(F64(step) * 0.015 - 0.3, row))
      letter = points.first_where(point => picture.is_green(point))
      expect letter is some(point) and picture.color("#action", point).a < 128
    }
  })
}

test "her lamp's beam is as wide as the limit on her facing" {
  set_time_limit(120s)
  in_every_mission((picture, setup) => {
    start = setup.start
    if start.velocity != Point.zero() { return }

    // This takes the forecast out of the way.
    picture.tab.click("Drift")
    limit = F64(setup.airlock.facing_limit)
    for side in [-1.0, 1.0] {
      inside = start.position + toward(start.facing + side * (limit - 0.7)) * 2.0
      outside = start.position + toward(start.facing + side * (limit + 0.7)) * 2.0
      expect picture.color("#action", inside).a > 40 and picture.color("#action", outside).a == 0
    }
  })
}

test "the handle is drawn where the airlock has it, and her visor the way that she faces" {
  set_time_limit(120s)
  in_every_mission((picture, setup) => {
    // The handle's bar stands 18 cm out from the hull, and is 40 cm long.
    (handle, outward) = (setup.airlock.handle.point(), toward(setup.airlock.outward))
    for side in [-0.17, 0.17] {
      bar = picture.color("#action", handle + vec2(0.18, side).rotate(outward))
      expect bar.r > 200 and bar.b < 130 and bar.a == 255
    }

    visor = setup.start.position + vec2(0.12, -0.42).rotate(toward(setup.start.facing))
    expect picture.color("#action", visor) == TestColor { r: 233, g: 166, b: 44, a: 255 }
  })
}

const outlines = [
  TestColor { r: 217, g: 166, b: 74, a: 255 },
  TestColor { r: 169, g: 182, b: 207, a: 255 },
]

// Some points on a part's surface, each with the way that it faces there.
fn surface_of(part: Part) -> List<(Point, Point)> {
  along = (part.to - part.from).normalize() else vec2(1.0, 0.0)
  spokes = [
    (part.from, -along),
    (part.to, along),
    (part.from.mix(part.to, 0.3), along.perpendicular()),
    (part.from.mix(part.to, 0.7), -along.perpendicular()),
  ]

  spokes.map(((base, outward)) => (base + outward * part.radius, outward))
}

fn is_clear_of(part: Part, point: Point) -> Bool {
  (point - part.nearest_on_axis(point)).length() > part.radius + 0.1
}

test "each part of the station is outlined just where things bounce off it" {
  set_time_limit(120s)
  in_every_mission((picture, setup) => {
    for part in setup.parts {
      in_sight = surface_of(part).filter(
        ((point, _)) => 0.1 < point.x < 17.9
          and 0.1 < point.y < 11.9
          and setup.parts.all(other => other == part or is_clear_of(other, point))
      )

      expect not in_sight.is_empty()
      for (point, outward) in in_sight {
        expect outlines.has(picture.color("#scenery", point - outward * 0.025))
        expect not outlines.has(picture.color("#scenery", point + outward * 0.025))
      }
    }
  })
}
