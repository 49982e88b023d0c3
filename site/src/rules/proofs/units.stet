// Why a reflection keeps its length, even though it's rounded.
part of units

proof fn square_grows_little(x: Int, moved: Int, length: Int, step: Int) {
  require -length <= x <= length, -step <= moved - x <= step
  claim moved * moved <= x * x + 2 * length * step + step * step
}

proof fn nudge_adds_little(x: Int, y: Int, new_x: Int, new_y: Int, length: Int, step: Int) {
  require length >= 0, is_no_longer_than(x, y, length)
  require -step <= new_x - x <= step, -step <= new_y - y <= step
  claim is_no_longer_than(new_x, new_y, length + 2 * step)

  square_grows_little(x, new_x, length, step)
  square_grows_little(y, new_y, length, step)
}

// (`x`, `y`) is the true reflection of `before`, times `scale`, and `after` is that rounded.
proof fn rounding_keeps_length(before: Exact, after: Exact, x: Int, y: Int, scale: Int) {
  require scale > 0
  require x * x + y * y
    == (before.x * scale) * (before.x * scale) + (before.y * scale) * (before.y * scale)
  require -scale <= after.x * scale - x <= scale, -scale <= after.y * scale - y <= scale
  claim are_as_long(after, before, 2)

  prove every length: Length {
    if length.value >= 0 and is_no_longer_than(before.x, before.y, length.value) {
      is_no_longer_than(after.x, after.y, length.value + 2)
    }
  } by {
    nudge_adds_little(x, y, after.x * scale, after.y * scale, length.value * scale, scale)
  }

  prove every length: Length {
    if length.value >= 0 and is_no_longer_than(after.x, after.y, length.value) {
      is_no_longer_than(before.x, before.y, length.value + 2)
    }
  } by {
    nudge_adds_little(after.x * scale, after.y * scale, x, y, length.value * scale, scale)
  }
}
