// The guide that Show me starts. It keeps nothing of a run, and reads its hold from the timeline.
import ./game { TimedThrow }
import ./missions { Solution }
import ./timeline { Timeline }

pub data Guide { solution: Solution }

// A guide leads until the player has made all of its throws, or has strayed. Its cue is the next.
pub type Hold = leading(cue: TimedThrow) | finished | let_go

pub fn Guide.hold_on(self, run: Timeline) -> Hold {
  count = run.passed.size
  if count > @solution.size or @solution[..count] != run.passed { return :let_go }
  cue = @solution.get(count) else return :finished
  now = run.game.ticks
  if now < cue.tick or (now == cue.tick and run.game.can_throw(cue.throw.slot)) {
    :leading(cue)
  } else {
    :let_go
  }
}
