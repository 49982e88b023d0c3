// The bag, the sliders and the buttons.
import icons { Icon }
import ../drawing/tools { shape_of, steel }
import ../play
import ../rules/aim { Aim, Tool, least_strength, widest_offset }
import ../words
import ./finger { Finger, touches_of }
import ./scrolling
import ./track { Reading, Track }

// These change far less often than the session, which moves on with every frame.
live planned = play.session.plan.aim
live is_aiming = play.session.is_aiming()
live can_aim = play.session.can_aim()

pub view Bag() {
  <div class="bag" role="group" aria-label="Tools">
    for slot, item in play.session.game().astronaut.items key slot {
      <button
        class="plain tool"
        id={item.tool.name}
        class.lost={item.place is :lost}
        class.flying={item.place is :flying(_)}
        aria-pressed={@is_aiming and play.session.plan.slot == slot}
        disabled={not play.session.can_throw(slot)}
        on.click={play.choose(slot)}
      >
        <ToolPicture tool={item.tool}/>
        <b>{item.tool.label}</b>
        <span>"{item.tool.mass} kg"</span>
        <small>{words.place(item.place)}</small>
      </button>
    }
  </div>
}

view ToolPicture(tool: Tool) {
  <svg viewBox="-24 -24 48 48" aria-hidden="true">
    <path d={shape_of(tool).metal} fill={steel}/>
    <path d={shape_of(tool).painted} fill={shape_of(tool).color}/>
  </svg>
}

pub view AimControls() {
  <Sliders/>
  <ThrowButtons/>
}

view Sliders() {
  <div class="sliders">
    <Slider
      name="Direction"
      reading="{@planned.direction}°"
      range={(0, 359)}
      setting={@planned.direction}
      on.slide={play.set_aim(Aim { ..@planned, direction: value })}
      on.step={play.set_aim(@planned.nudged(direction: value))}
    />
    <Slider
      name="Strength"
      reading="{@planned.strength}%"
      range={(least_strength, 100)}
      setting={@planned.strength}
      on.slide={play.set_aim(Aim { ..@planned, strength: value })}
      on.step={play.set_aim(@planned.nudged(strength: value))}
    />
    <Slider
      name="Off center"
      reading={words.offset(@planned.offset)}
      range={(-widest_offset, widest_offset)}
      setting={@planned.offset}
      on.slide={play.set_aim(Aim { ..@planned, offset: value })}
      on.step={play.set_aim(@planned.nudged(offset: value))}
    />
  </div>
}

view ThrowButtons() {
  <div class="buttons main">
    <button id="throw" class="primary" disabled={not @can_aim} on.click={play.throw_or_aim()}>
      if @is_aiming {
        "Throw the {play.session.tool().name}"
      } else if @can_aim {
        "Stop time and aim"
      } else {
        "The bag is empty"
      }
    </button>
    <button disabled={not play.session.is_stopped} on.click={play.drift()}>
      <Icon name={icons.play}/>
      if play.has_throws_ahead { "Replay" } else { "Drift" }
    </button>
  </div>
}

view Slider(name: Str, reading: Str, range: (Int, Int), setting: Int, on.slide: Int, on.step: Int) {
  var finger = Finger.lifted

  <div class="slider">
    <span>{name}</span>
    <Reading text={reading}/>
    <Track name={name} is_disabled={not @can_aim} on.step={on.step(value)}>
      <input
        type="range"
        aria-label={name}
        aria-valuetext={reading}
        min={range.0}
        max={range.1}
        value={setting}
        disabled={not @can_aim}
        on.keydown={if event.key.starts_with("Arrow") { event.stop_propagation() }}
        on.input={on.slide(@finger.offer(value) else return)}
        on.touchstart={@finger.land(touches_of(event.handle))}
        on.touchmove={@finger.move(touches_of(event.handle))}
        on.touchend={on.slide(@finger.lift(touches_of(event.handle)) else return)}
        on.touchcancel={@finger = :lifted}
        on.pointercancel={@finger.take_over()}
      />
    </Track>
  </div>
}

// A second press on the same spot has to find the same button, so these are at the page's foot.
pub view SecondChances() {
  <div class="buttons foot">
    <SecondChance disabled={not play.session.can_undo()} on.press={play.undo()}>
      <Icon name={icons.undo_2}/>"Undo"
    </SecondChance>
    <SecondChance on.press={play.restart()}><Icon name={icons.rotate_ccw}/>"Restart"</SecondChance>
    <SecondChance on.press={play.show_how()}><Icon name={icons.lightbulb}/>"Show me"</SecondChance>
  </div>
}

view SecondChance(children: view(), on.press, ...button) {
  fn press() {
    scrolling.hold_foot()
    on.press()
  }

  <button class="ghost" on.click={press()} ...>children()</button>
}
