// The player's best results, which outlast a visit.
import json { Json }
import ./game { stars }
import ./missions { Mission, missions }

// The most kilograms of tools that have been brought home, by the mission's name.
pub data Progress { best: Map<Text, Size> = Map() }
pub Progress is Json

pub fn Progress.record(edit self, name: Str, kept: Size) {
  claim @best.get(name) == max(kept, (old @best).get(name) else 0)

  // Playing on never costs the player a result.
  claim every other, before in old @best { @best.get(other) is some(now) and now >= before }

  @best[name] = max(kept, @best.get(name) else 0)
}

// A mission that hasn't been won has no stars.
pub fn Progress.stars_for(self, mission: Mission) -> Int {
  kept = @best.get(mission.name) else return 0
  stars(kept, mission.setup.tool_mass())
}

// The first of the missions that have the fewest stars.
pub fn Progress.mission_to_resume(self) -> Int {
  earned = missions.map(mission => @stars_for(mission))
  earned.find_where(count => count == earned.min()) else panic("there are no missions")
}

test "coming home empty-handed still earns a star, and moves the player on" {
  var progress = Progress {}
  expect progress.stars_for(missions[0]) == 0 and progress.mission_to_resume() == 0
  progress.record("First Push", 0)
  expect progress.stars_for(missions[0]) == 1 and progress.mission_to_resume() == 1
}
