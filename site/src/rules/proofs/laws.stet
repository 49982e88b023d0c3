// Why the two halves of a tick conserve motion.
part of laws

proof fn rounding_turns_little(x: Int, y: Int, divisor: Int) {
  require divisor > 0
  claim ((x / divisor) * y - (y / divisor) * x).abs() <= x.abs() + y.abs()

  spec turn = (x / divisor) * y - (y / divisor) * x
  prove turn * divisor == (y % divisor) * x - (x % divisor) * y

  // Only the remainders turn it, and each is less than the divisor.
  prove ((y % divisor) * x).abs() <= divisor * x.abs()
    and ((x % divisor) * y).abs() <= divisor * y.abs()
}

proof fn drift_turns_little(now: Body, before: Body) {
  require body.has_drifted(now, before)
  claim (angular_momentum(now) - angular_momentum(before)).abs() <= rounding(before)

  rounding_turns_little(before.momentum.x, before.momentum.y, before.mass * units.ticks_per_second)
}

proof fn flight_keeps_motion(now: [Item], before: [Item], parts: [Part]) {
  require now.size == before.size
  require every slot in 0..now.size { has_flown(now[slot], before[slot], parts, false, false) }
  claim in_flight(now, across) == in_flight(before, across)
  claim in_flight(now, down) == in_flight(before, down)
  claim (in_flight(now, angular_momentum) - in_flight(before, angular_momentum)).abs()
    <= in_flight(before, rounding)

  if now.size > 0 {
    last = now.size - 1
    flight_keeps_motion(now[..last], before[..last], parts)
    if now[last].place is :flying(to) and before[last].place is :flying(from) {
      drift_turns_little(to, from)
    }
  }
}

pub proof fn coasting_keeps_motion(
  now: Astronaut,
  before: Astronaut,
  parts: [Part],
  events: [Event],
) {
  require has_coasted(now, before, parts, events), is_isolated(events)
  claim have_same_momentum(now, before) and keeps_angular_momentum(now, before)

  drift_turns_little(now.body, before.body)
  flight_keeps_motion(now.items, before.items, parts)
}
