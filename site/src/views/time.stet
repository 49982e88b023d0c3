// The Time slider, with a mark for each throw, and the buttons that go to one or replace it.
import icons { Icon }
import ../play
import ../rules/units { ticks_per_second, ticks_per_tenth }
import ../words
import ./scrolling
import ./track { Reading, Track }

pub view TimeControls() {
  // These change far less often than the session, which moves on with every frame.
  live tenths = play.session.game().ticks / ticks_per_tenth
  live moment = if play.session.is_stopped {
    play.session.game().ticks
  } else {
    @tenths * ticks_per_tenth
  }

  live reading = words.seconds(@moment)

  <section class="timeline" aria-label="Timeline">
    <div class="heading">
      <span>"Time"</span>
      <Reading id="time" text={@reading}/>
      <ToThrow index={play.session.timeline.previous_throw()}>
        <Icon name={icons.skip_back}/><span>"Previous throw"</span>
      </ToThrow>
      <ToThrow index={play.session.timeline.next_throw()}>
        <span>"Next throw"</span><Icon name={icons.skip_forward}/>
      </ToThrow>
      <button
        class="ghost small"
        disabled={not play.session.can_replace_throw()}
        on.click={play.replace_throw()}
      >
        <Icon name={icons.replace}/><span>"Replace throw"</span>
      </button>
    </div>
    <Track name="Time" on.step={if value < 0 { play.step_back() } else { play.step_forward() }}>
      <div class="scale">
        <Marks/>
        <input
          type="range"
          aria-label="Time"
          aria-valuetext={@reading}
          min="0"
          max={play.mission.setup.air_seconds}
          step="0.1"
          value={F64(@tenths) / 10.0}
          on.keydown={step_by_arrow(event)}
          on.input={slide_to(value)}
        />
      </div>
    </Track>
  </section>
}

fn slide_to(seconds: F64) {
  tenths = (seconds * 10.0).round().to_int() else panic("{seconds} is beyond the slider")
  play.move_to(tenths * ticks_per_tenth)
  scrolling.show_picture()
}

// The slider's own steps would go only to whole tenths.
fn step_by_arrow(key: KeyEvent) {
  match key.key {
    "ArrowLeft" | "ArrowDown" => play.step_back()
    "ArrowRight" | "ArrowUp" => play.step_forward()
    else => return
  }

  key.prevent_default()
  key.stop_propagation()
  scrolling.show_picture()
}

view ToThrow(index: Int?, children: view()) {
  <button
    class="ghost small"
    disabled={index is none}
    on.click={play.move_to_throw(index else return)}
  >
    children()
  </button>
}

view Marks() {
  live throws = play.session.timeline.throws()
  live passed = play.session.timeline.passed.size
  live skipped = play.session.timeline.skipped

  air_ticks = play.mission.setup.air_seconds * ticks_per_second

  <div class="marks">
    for index, timed in @throws key index {
      is_skipped = @skipped.has(index)
      <span
        class="mark"
        class.ahead={index >= @passed}
        class.skipped={is_skipped}
        role="img"
        aria-label="Throw at {words.seconds(timed.tick)}{if is_skipped { ", skipped" } else { "" }}"
        style.left="{100.0 * F64(timed.tick) / F64(air_ticks)}%"
      ></span>
    }
  </div>
}
