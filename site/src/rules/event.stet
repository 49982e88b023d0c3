import ./aim { Tool }
import ./airlock { Reading, Refusal }
import ./units { Point }

pub type Ending = home | drifted_away | out_of_air

// Something that the player should see or hear about.
pub type Event =
  | thrown(Tool)
  | skipped(Tool)
  | tool_bounced(tool: Tool, at: Point)
  | caught(Tool)
  | lost(Tool)
  | bumped(at: Point)
  | refused(why: Refusal, reading: Reading)
  | ended(Ending)
