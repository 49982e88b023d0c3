// The missions, in the order that they're meant to be played.
import vectors { vec2 }
import ./aim { Aim, Direction, Offset, Strength }
import ./airlock { Airlock }
import ./astronaut { Start }
import ./game { Setup, Throw, TimedThrow }
import ./station { Part }
import ./units { exact, ticks_per_second }

// One way to get home with every tool. The guide stops time once for each throw, so no two share a
// moment.
pub type Solution = List<TimedThrow>
  where every later in 1..it.size { it[later - 1].tick < it[later].tick }

pub data Mission { name: Text, briefing: Text, setup: Setup, solution: Solution }

pub const missions: List<Mission> = [
  first_push,
  about_face,
  hard_brake,
  tumble,
  round_the_corner,
  bank_shot,
  short_of_breath,
  long_way_home,
]

fn throw_at(
  second: Int,
  slot: Int,
  direction: Direction,
  strength: Strength,
  offset: Offset = 0,
) -> TimedThrow {
  TimedThrow {
    tick: second * ticks_per_second,
    throw: Throw { slot, aim: Aim { direction, strength, offset } },
  }
}

const first_push = Mission {
  name: "First Push",
  briefing: "Drag on the picture to aim. Throw a tool away from the airlock, and she drifts "
    + "toward it. Hit the solar panel square on, and the tool comes back for a second "
    + "push.",
  setup: Setup {
    parts: [
      Part(:truss, (2.4, 1.3), (15.0, 1.3), 0.28),
      Part(:panel, (2.4, 1.3), (2.4, 9.4), 0.45),
      Part(:tank, (8.2, 1.3), (9.6, 1.3), 0.65),
      Part(:module, (15.0, 8.2), (20.0, 8.2), 0.85),
      Part(:module, (15.0, 1.9), (15.0, 9.2), 1.3),
    ],
    airlock: Airlock {
      handle: exact(vec2(13.7, 6.0)),
      outward: 180.0,
      speed_limit: 90,
      facing_limit: 35,
    },
    start: Start { position: vec2(7.0, 6.0), facing: 0.0 },
    tools: [:hammer, :wrench, :flashlight],
    air_seconds: 60,
  },
  solution: [throw_at(0, 0, 180, 50)],
}

const about_face = Mission {
  name: "About Face",
  briefing: "She has her back to the handle. Throw off center to set her turning, so that her "
    + "lamp comes round to the handle just as she arrives.",
  setup: Setup {
    parts: [
      Part(:truss, (2.8, 1.1), (14.1, 1.1), 0.28),
      Part(:panel, (14.1, 1.1), (16.5, 7.7), 0.45),
      Part(:tank, (6.4, 1.1), (6.4, 1.1), 0.75),
      Part(:tank, (8.2, 1.1), (8.2, 1.1), 0.75),
      Part(:module, (-2.0, 4.0), (2.8, 4.0), 0.85),
      Part(:module, (2.8, 1.7), (2.8, 10.0), 1.3),
    ],
    airlock: Airlock {
      handle: exact(vec2(4.1, 7.5)),
      outward: 0.0,
      speed_limit: 80,
      facing_limit: 30,
    },
    start: Start { position: vec2(11.0, 5.0), facing: -20.0 },
    tools: [:wrench, :hammer, :flashlight],
    air_seconds: 60,
  },
  solution: [throw_at(0, 0, 335, 65, offset: -3)],
}

const hard_brake = Mission {
  name: "Hard Brake",
  briefing: "She's coming in far too fast, and bouncing off the hull won't slow her. Throw "
    + "something ahead of her to brake.",
  setup: Setup {
    parts: [
      Part(:panel, (10.0, 2.2), (16.0, 2.2), 0.45),
      Part(:panel, (10.0, 9.8), (16.0, 9.8), 0.45),
      Part(:module, (16.0, -2.0), (16.0, 14.0), 1.3),
    ],
    airlock: Airlock {
      handle: exact(vec2(14.7, 6.0)),
      outward: 180.0,
      speed_limit: 60,
      facing_limit: 30,
    },
    start: Start {
      position: vec2(5.0, 6.0),
      facing: 25.0,
      velocity: vec2(1.7, 0.0),
      turn_rate: 4.0,
    },
    tools: [:drill, :wrench, :flashlight],
    air_seconds: 40,
  },
  solution: [throw_at(0, 0, 359, 40, offset: 3)],
}

const tumble = Mission {
  name: "Tumble",
  briefing: "She's cartwheeling past the airlock. A tool keeps her sideways drift, so one "
    + "thrown straight up at the panel will still find her.",
  setup: Setup {
    parts: [
      Part(:truss, (16.6, 1.1), (16.6, 10.4), 0.28),
      Part(:panel, (1.5, 1.1), (16.6, 1.1), 0.45),
      Part(:tank, (16.6, 4.8), (16.6, 6.2), 0.7),
      Part(:module, (7.0, 10.4), (20.0, 10.4), 1.3),
    ],
    airlock: Airlock {
      handle: exact(vec2(10.5, 9.1)),
      outward: 270.0,
      speed_limit: 85,
      facing_limit: 25,
    },
    start: Start {
      position: vec2(3.0, 4.0),
      facing: 200.0,
      velocity: vec2(0.6, 0.0),
      turn_rate: 55.0,
    },
    tools: [:hammer, :wrench, :drill],
    air_seconds: 45,
  },
  solution: [throw_at(0, 1, 268, 35, offset: -4)],
}

const round_the_corner = Mission {
  name: "Round the Corner",
  briefing: "The lab is in her way. Push off along its side, move the Time slider to where she's "
    + "clear of it, and throw again.",
  setup: Setup {
    parts: [
      Part(:truss, (1.2, 0.8), (9.0, 0.8), 0.28),
      Part(:panel, (1.2, 0.8), (1.2, 6.2), 0.45),
      Part(:panel, (8.0, 0.8), (16.6, 0.8), 0.45),
      Part(:module, (-2.0, 6.2), (8.6, 6.2), 1.1),
      Part(:truss, (5.0, 7.3), (5.0, 10.8), 0.28),
      Part(:truss, (5.0, 10.8), (11.0, 10.8), 0.28),
      Part(:tank, (5.0, 10.8), (5.0, 10.8), 0.8),
      Part(:module, (11.0, 10.8), (20.0, 10.8), 1.3),
    ],
    airlock: Airlock {
      handle: exact(vec2(14.4, 9.5)),
      outward: 270.0,
      speed_limit: 90,
      facing_limit: 25,
    },
    start: Start { position: vec2(4.4, 3.1), facing: 0.0 },
    tools: [:hammer, :drill, :wrench],
    air_seconds: 50,
  },
  solution: [throw_at(0, 2, 180, 65), throw_at(4, 2, 270, 45, offset: 25)],
}

const bank_shot = Mission {
  name: "Bank Shot",
  briefing: "Astronauts bounce too. She has one heavy battery, a round tank to throw it at, and "
    + "a panel overhead to bank off.",
  setup: Setup {
    parts: [
      Part(:truss, (1.9, 10.0), (8.8, 10.0), 0.28),
      Part(:tank, (1.9, 10.0), (1.9, 10.0), 1.3),
      Part(:module, (8.8, 6.0), (8.8, 14.0), 1.0),
      Part(:panel, (4.5, 1.1), (16.2, 1.1), 0.45),
      Part(:module, (16.2, 1.6), (16.2, 14.0), 1.3),
    ],
    airlock: Airlock {
      handle: exact(vec2(14.9, 8.0)),
      outward: 180.0,
      speed_limit: 100,
      facing_limit: 20,
    },
    start: Start { position: vec2(4.2, 7.6), facing: 90.0 },
    tools: [:battery],
    air_seconds: 45,
  },
  solution: [throw_at(0, 0, 133, 35, offset: 1)],
}

const short_of_breath = Mission {
  name: "Short of Breath",
  briefing: "She has twelve seconds of air, and the airlock wants her at a crawl. Leave fast, "
    + "and brake late.",
  setup: Setup {
    parts: [
      Part(:truss, (1.8, 10.6), (16.9, 10.6), 0.28),
      Part(:panel, (16.9, 2.0), (16.9, 10.6), 0.45),
      Part(:tank, (7.6, 10.6), (10.4, 10.6), 0.7),
      Part(:module, (1.8, -2.0), (1.8, 10.2), 1.3),
    ],
    airlock: Airlock {
      handle: exact(vec2(3.1, 5.6)),
      outward: 0.0,
      speed_limit: 45,
      facing_limit: 20,
    },
    start: Start { position: vec2(14.4, 5.6), facing: 270.0 },
    tools: [:battery, :drill, :wrench],
    air_seconds: 12,
  },
  solution: [throw_at(0, 0, 0, 100), throw_at(4, 0, 180, 55, offset: -30)],
}

const long_way_home = Mission {
  name: "The Long Way Home",
  briefing: "Over the lab, under the tanks and up to the hatch. It will take everything that "
    + "you've learned, and every wall gives a tool back.",
  setup: Setup {
    parts: [
      Part(:panel, (0.6, 2.5), (0.6, 11.4), 0.4),
      Part(:truss, (0.6, 11.4), (16.7, 11.4), 0.28),
      Part(:panel, (2.5, 0.6), (16.7, 0.6), 0.4),
      Part(:module, (5.6, 5.8), (5.6, 14.0), 0.85),
      Part(:truss, (10.8, 0.6), (10.8, 5.4), 0.28),
      Part(:tank, (10.8, 2.8), (10.8, 2.8), 0.7),
      Part(:tank, (10.8, 4.4), (10.8, 5.4), 0.7),
      Part(:module, (16.7, -2.0), (16.7, 14.0), 1.3),
    ],
    airlock: Airlock {
      handle: exact(vec2(15.4, 4.6)),
      outward: 180.0,
      speed_limit: 60,
      facing_limit: 15,
    },
    start: Start { position: vec2(2.8, 8.6), facing: 0.0 },
    tools: [:drill, :battery, :hammer, :wrench],
    air_seconds: 75,
  },
  solution: [
    throw_at(0, 0, 90, 50),
    throw_at(2, 3, 180, 40),
    throw_at(15, 1, 90, 30),
    throw_at(27, 3, 90, 35, offset: -29),
  ],
}
