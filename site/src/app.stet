// A game in which an astronaut gets back to the airlock by throwing her tools away.
import icons { Icon }
import widgets/tooltips
import ./play
import ./sound
import ./views/controls { AimControls, Bag, SecondChances }
import ./views/gauges { Gauges }
import ./views/help { Help }
import ./views/keys
import ./views/results { MissionList, Report }
import ./views/scrolling
import ./views/stage { Stage }
import ./views/time { TimeControls }
import ./words

view Page() {
  <main
    class="dark game"
    style.--held-height="{scrolling.held_height}px"
    on.keydown={keys.press(event)}
  >
    <header>
      <h1>"Throw Something, " <span>"Drift Home"</span></h1>
      <MissionList/>
      <Toolbar/>
    </header>
    <section class="window" aria-label="Outside the station">
      <Stage/>
      <p id="status" role="status">{play.status}</p>
      <Gauges/>
    </section>
    <TimeControls/>
    <section class="console" aria-label="Controls">
      <hgroup>
        <h2>{play.mission.name}</h2>
        if words.notice(play.session) is some(notice) {
          <p class="guided">{notice}</p>
        } else {
          <p>{play.mission.briefing}</p>
        }
      </hgroup>
      <Bag/>
      if play.session.game().ending is some(ending) {
        <Report ending={ending}/>
      } else {
        <AimControls/>
      }
      <SecondChances/>
    </section>
    if play.is_reading_help { <Help on.close={play.set_reading_help(false)}/> }
    <tooltips.Tooltips/>
  </main>
}

view Toolbar() {
  <div class="toolbar">
    <IconButton
      name="Fast forward"
      aria-pressed={play.is_fast_forward}
      on.click={play.toggle_fast_forward()}
    >
      <Icon name={icons.fast_forward}/>
    </IconButton>
    <IconButton name="Sound" aria-pressed={sound.is_on} on.click={sound.toggle()}>
      <Icon name={if sound.is_on { icons.volume_2 } else { icons.volume_x }}/>
    </IconButton>
    <IconButton name="How to play" on.click={play.set_reading_help(true)}>
      <Icon name={icons.circle_question_mark}/>
    </IconButton>
  </div>
}

view IconButton(name: Str, children: view(), ...button) {
  <button class="ghost icon" aria-label={name} data-tip={name} ...>children()</button>
}
