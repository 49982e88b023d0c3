// test/labels.mjs measures the labels that the page draws. These tests try worse crowds.

type Across = Int where 0 <= it <= 180
type Down = Int where 0 <= it <= 120
type Nearby = Int where -15 <= it <= 15

// The smallest picture's largest label.
const largest = vec2(4.4, 1.0)

fn points_of(area: Area) -> List<Point> {
  shares = List.filled_by(21, step => F64(step) / 20.0 - 0.5)
  shares.flat_map(x => shares.map(y => area.center + area.size.times(vec2(x, y))))
}

fn gap_between(area: Area, disc: Disc) -> F64 {
  (points_of(area).map(point => (point - disc.center).length()).min() else 0.0) - disc.radius
}

test "five labels that crowd round her all get places, in the picture and clear of each other" (
  x: Across,
  y: Down,
  offsets: [(Nearby, Nearby); 5],
) {
  her = Disc { center: vec2(F64(x), F64(y)) * 0.1, radius: 0.8 }
  var layout = Layout { her: [her], arrow: [], landmarks: [] }
  var earlier = List<Point>()
  for (right, down) in offsets {
    named = Disc { center: her.center + vec2(F64(right), F64(down)) * 0.1, radius: 0.25 }
    center = layout.place(named, largest) else panic("a label got no place")
    area = Area { center, size: largest }
    expect points_of(area).all(point => -1e-9 < point.x < 18.000001 and -1e-9 < point.y < 12.000001)
    expect gap_between(area, her) > -1e-9 and gap_between(area, named) > -1e-9
    expect earlier.all(
      other => (other.x - center.x).abs() >= 4.4 or (other.y - center.y).abs() >= 1.0
    )
    earlier.push(center)
  }
}

test "a label lies on the arrow only if there's no other place beside what it names" {
  named = Disc { center: vec2(0.3, 0.3), radius: 0.25 }
  size = vec2(1.6, 0.7)

  // In a corner, she's below what's named, and the arrow is to its right.
  her = Disc { center: vec2(0.5, 1.7), radius: 0.8 }
  arrow = Disc { center: vec2(1.8, 0.6), radius: 0.6 }
  var crowded = Layout { her: [her], arrow: [arrow], landmarks: [] }
  expect crowded.place(named, size) is some(center)
    and gap_between(Area { center, size }, arrow) < 0.0

  // A landmark in her place gives way.
  var roomy = Layout { her: [], arrow: [arrow], landmarks: [her] }
  expect roomy.place(named, size) is some(center)
    and gap_between(Area { center, size }, arrow) > 0.0
}
