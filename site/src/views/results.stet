// The list of missions with their stars, and the report at the end of a game.
import icons { Icon }
import ../play
import ../rules/event { Ending }
import ../rules/game { stars }
import ../rules/missions { missions }
import ./scrolling

pub view MissionList() {
  <nav aria-label="Missions">
    for index, mission in missions key index {
      earned = play.progress.stars_for(mission)
      <button
        class="plain"
        aria-label="{index + 1}: {mission.name}, {earned.with_noun("star")}"
        aria-pressed={index == play.mission_index}
        data-tip={mission.name}
        on.click={play.open_mission(index)}
      >
        <b>{index + 1}</b>
        <Stars earned={earned}/>
      </button>
    }
  </nav>
}

view Stars(earned: Int) {
  <span class="stars" role="img" aria-label="{earned} of 3 stars">
    for star in 1..=3 {
      <span class.earned={star <= earned}><Icon name={icons.star}/></span>
    }
  </span>
}

pub view Report(ending: Ending) {
  <div class="report" class.won={ending == :home}>
    match ending {
      :home if play.session.is_guided() => <Lesson/>
      :home => <Welcome/>
      :drifted_away => <Setback title="Adrift"/>
      :out_of_air => <Setback title="Out of air"/>
    }
  </div>
}

view Welcome() {
  kept = play.session.game().astronaut.carried_mass()
  total = play.mission.setup.tool_mass()
  earned = stars(kept, total)
  throws = play.session.timeline.made_count()

  <Stars earned={earned}/>
  <h3>
    if kept == total { "Home with everything" } else { "Home" }
  </h3>
  <p>
    "She brought back {kept} of {total} kg, after {throws.with_noun("throw")}."
    if earned == 1 { " Half of it earns a second star." }
    if earned == 2 { " All of it earns a third star." }
  </p>
  if play.mission_index + 1 < missions.size {
    <GoOn label="Next mission"/>
  } else {
    all_earned = missions.sum(mission => play.progress.stars_for(mission))
    <p>"That was the last mission. You have {all_earned} of {3 * missions.size} stars."</p>
    <GoOn label="Go out again"/>
  }
}

view Lesson() {
  <h3>"That's one way home"</h3>
  <p>"A guided run earns no stars."</p>
  <GoOn label="Try it yourself"/>
}

view Setback(title: Str) {
  <h3>{title}</h3>
  <p>"The crew had to go out and fetch her."</p>
  <GoOn label="Try again"/>
}

// What the report's button does. Whatever it starts opens at the top of the page.
pub fn go_on() {
  scrolling.show_top()
  play.go_on()
}

view GoOn(label: Str) {
  <button class="primary" autofocus={not play.is_moved_to_end} on.click={go_on()}>{label}</button>
}
