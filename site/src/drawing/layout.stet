// Finds places for the forecast's labels, one at a time. Every length is in meters.
import vectors { vec2 }
import ../rules/station { field_height, field_width }
import ../rules/units { Point, toward }

const field = vec2(field_width, field_height)

// A label that's one of these gaps from what it names is beside it.
const gaps = [0.05, 0.3, 0.55, 0.8, 1.05]

// The tidiest come first: above, below, right and left.
const directions = [0.0, 45.0, 15.0, 75.0, 30.0, 60.0].flat_map(
  turn => [270.0, 90.0, 0.0, 180.0].map(degrees => toward(degrees + turn))
)

pub data Disc { center: Point, radius: F64 }
pub data Area { center: Point, size: Point }

fn Area.touches(self, disc: Disc) -> Bool {
  apart = (disc.center - @center).abs() - @size * 0.5
  apart.max(Point.zero()).length_squared() < disc.radius * disc.radius
}

fn Area.touches_any(self, discs: [Disc]) -> Bool { discs.any(disc => @touches(disc)) }

fn Area.overlaps(self, other: Area) -> Bool {
  apart = (other.center - @center).abs() - (@size + other.size) * 0.5
  apart.x < 0.0 and apart.y < 0.0
}

pub data Layout {
  // No label lies on her or on another label.
  her: List<Disc>,
  labels: List<Area> = [],
  // One lies on the arrow only if there's no other place beside what it names.
  arrow: List<Disc>,
  // These are avoided too, but not at the arrow's cost.
  landmarks: List<Disc>,
}

// If she and the other labels leave no room beside `named`, this looks a meter farther each time.
// It returns none only if the whole picture is full.
pub fn Layout.place(edit self, named: Disc, size: Point) -> Point? {
  for farther in 0..18 {
    free = areas_around(named, size, F64(farther)).filter(
      area => not area.touches(named)
        and not area.touches_any(@her)
        and not @labels.any(other => area.overlaps(other))
    )

    best =
      free.min_by(area => (area.touches_any(@arrow), area.touches_any(@landmarks))) else continue
    @labels.push(best)
    return best.center
  }

  none
}

// The nearest come first, and each is moved in from the picture's edges if it has to be.
fn areas_around(named: Disc, size: Point, farther: F64) -> List<Area> {
  half = size * 0.5
  var areas = List<Area>()
  for gap in gaps {
    for direction in directions {
      nearest = named.center + direction * (named.radius + gap + farther)

      // That point is the middle of a side in the four main directions, and a corner between them.
      center = nearest + (direction * 2.0).map(share => share.clamp(-1.0, 1.0)).times(half)
      areas.push(Area { center: center.max(half).min(field - half), size })
    }
  }

  areas
}
