// The missions, in the order that they're meant to be played.
import vectors { vec2 }
import ./airlock { Airlock }
import ./astronaut { Start }
import ./game { Setup }
import ./station { Part }

pub data Mission { name: Text, briefing: Text, setup: Setup }

pub const missions: List<Mission> = [first_push]

const first_push = Mission {
  name: "First Push",
  briefing: "Throw a tool away from the airlock, and she drifts toward it. Hit the solar panel square on, and the tool comes back for a second push.",
  setup: Setup {
    parts: [
      Part(:truss, (2.4, 1.3), (15.0, 1.3), 0.28),
      Part(:panel, (2.4, 1.3), (2.4, 9.4), 0.45),
      Part(:tank, (8.2, 1.3), (9.6, 1.3), 0.65),
      Part(:module, (15.0, 8.2), (20.0, 8.2), 0.85),
      Part(:module, (15.0, 1.9), (15.0, 9.2), 1.3),
    ],
    airlock: Airlock { handle: vec2(13.7, 6.0), outward: 180.0, speed_limit: 90, facing_limit: 35 },
    start: Start { position: vec2(7.0, 6.0), facing: 0.0 },
    tools: [:hammer, :wrench, :flashlight],
    air_seconds: 60,
  },
}
