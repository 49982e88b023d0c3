// The figures under the picture.
import ../play
import ../words

const low_air_seconds = 10

pub view Gauges() {
  live setup = play.mission.setup
  live reading = play.session.game().reading()
  live carried = play.session.game().astronaut.carried_mass()
  live air = play.session.game().air_seconds_left()

  lock = @setup.airlock

  <dl>
    <Gauge
      name="Speed"
      figure={words.speed(@reading.speed)}
      note="limit {words.speed(lock.speed_limit)}"
      level={Level { amount: @reading.speed, full: 200, limit: lock.speed_limit }}
      is_good={@reading.speed <= lock.speed_limit}
    />
    <Gauge
      name="Facing"
      figure="{@reading.degrees_off}° off"
      note="limit {lock.facing_limit}°"
      level={Level { amount: @reading.degrees_off, full: 180, limit: lock.facing_limit }}
      is_good={@reading.degrees_off <= lock.facing_limit}
    />
    <Gauge
      name="Equipment"
      figure="{@carried} kg"
      note="of {@setup.tool_mass()} kg"
      level={Level { amount: @carried, full: @setup.tool_mass() }}
      is_good={@carried == @setup.tool_mass()}
    />
    <Gauge
      name="Air"
      figure="{@air} s"
      note="of {@setup.air_seconds} s"
      level={Level { amount: @air, full: @setup.air_seconds }}
      is_good={@air > low_air_seconds}
    />
  </dl>
}

data Level { amount: Int, full: Int, limit: Int? = none }

fn Level.percent(self, amount: Int) -> Int { min(100 * amount / @full, 100) }

view Gauge(name: Str, figure: Str, note: Str, level: Level, is_good: Bool) {
  <div class="gauge" class.good={is_good}>
    <dt>{name}</dt>
    <dd>
      <b>{figure}</b>
      <small>{note}</small>
      <div class="bar" aria-hidden="true">
        <div class="level" style.width="{level.percent(level.amount)}%"></div>
        if level.limit is some(limit) {
          <div class="limit" style.left="{level.percent(limit)}%"></div>
        }
      </div>
    </dd>
  </div>
}
