// The keyboard's commands.
import widgets/shortcuts { Command }
import ../play
import ./results

type Action =
  | throw_or_aim
  | replace_throw
  | drift
  | next_tool
  | turn(Int)
  | strengthen(Int)
  | shift(Int)
  | step_back
  | step_forward
  | fast_forward
  | undo
  | restart
  | go_on

const space = Command {
  id: Action.throw_or_aim,
  label: "Throw, or stop time and aim",
  keys: "space",
}

const other_commands: List<Command<Action>> = [
  Command { id: :replace_throw, label: "Replace throw", keys: "c" },
  Command { id: :drift, label: "Drift, or replay", keys: "d" },
  Command { id: :next_tool, label: "Next tool", keys: "t" },
  Command { id: :turn(-1), label: "Aim counterclockwise", keys: "left" },
  Command { id: :turn(1), label: "Aim clockwise", keys: "right" },
  Command { id: :turn(-15), label: "Aim 15° counterclockwise", keys: "shift+left" },
  Command { id: :turn(15), label: "Aim 15° clockwise", keys: "shift+right" },
  Command { id: :strengthen(1), label: "Harder", keys: "up" },
  Command { id: :strengthen(-1), label: "Softer", keys: "down" },
  Command { id: :shift(-1), label: "Off center, to turn her ↺", keys: "q" },
  Command { id: :shift(1), label: "Off center, to turn her ↻", keys: "e" },
  Command { id: :step_back, label: "Back a tenth of a second, or to a throw", keys: "," },
  Command { id: :step_forward, label: "Forward a tenth of a second, or to a throw", keys: "." },
  Command { id: :fast_forward, label: "Fast forward", keys: "f" },
  Command { id: :undo, label: "Undo", keys: "z" },
  Command { id: :restart, label: "Restart", keys: "r" },
]

// The help lists these.
pub const commands: List<Command<Action>> = [space] + other_commands

var listener = shortcuts.Listener()

pub fn press(key: KeyEvent) {
  // A Space that's still held from the last throw would press the report's button.
  if key.repeat and key.key == " " { key.prevent_default() }

  action = @listener.press(key, available_commands()) else return
  repeats = action is :turn(_) | :strengthen(_) | :shift(_) | :step_back | :step_forward
  if repeats or not key.repeat { run(action) }
}

// This is all that Space can mean. With none it's left to the browser, which presses the report's
// button if that still has the focus.
fn meaning_of_space() -> Action? {
  if play.is_moved_to_end { return :go_on }
  if play.is_over { return none }
  if play.session.is_stopped and not play.session.can_aim() { :drift } else { :throw_or_aim }
}

// At a report, only the keys that can lead back from it still work.
fn available_commands() -> List<Command<Action>> {
  var available = other_commands.filter(
    command => not play.is_over or command.id is :undo | :restart | :step_back | :step_forward
  )

  if meaning_of_space() is some(id) { available.push(Command { ..space, id }) }
  available
}

fn run(action: Action) {
  aim = play.session.plan.aim
  match action {
    :throw_or_aim => play.throw_or_aim()
    :replace_throw => play.replace_throw()
    :drift => play.drift()
    :next_tool => play.choose_next()
    :turn(step) => play.set_aim(aim.nudged(direction: step))
    :strengthen(step) => play.set_aim(aim.nudged(strength: step))
    :shift(step) => play.set_aim(aim.nudged(offset: step))
    :step_back => play.step_back()
    :step_forward => play.step_forward()
    :fast_forward => play.toggle_fast_forward()
    :undo => play.undo()
    :restart => play.restart()
    :go_on => results.go_on()
  }
}
