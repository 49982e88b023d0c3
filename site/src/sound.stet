// The game's sounds, which are all made from plain tones.
import browser
import storage
import ./rules/event { Event }

// The tones are played one after another, and each dies away over `seconds`.
data Sound { hertz: List<F64>, seconds: F64 }

const seconds_between_tones = 0.09

live muted = storage.slot("muted", false)
pub live is_on = not @muted.value

// A browser allows sound only after a click or a key press, so this is made for the first tone.
var audio: AudioContext? = none

pub fn toggle() { @muted.set(not @muted.value) }

fn sound_of(event: Event) -> Sound {
  match event {
    :thrown(_) => Sound { hertz: [220.0], seconds: 0.15 }
    // A heavier tool rings lower.
    :tool_bounced(tool, _) => Sound { hertz: [1800.0 / F64(tool.mass).sqrt()], seconds: 0.3 }
    :caught(_) => Sound { hertz: [523.3, 784.0], seconds: 0.25 }
    :lost(_) => Sound { hertz: [329.6, 246.9], seconds: 0.5 }
    :bumped(_) => Sound { hertz: [90.0], seconds: 0.3 }
    :refused(..) | :skipped(_) => Sound { hertz: [155.6, 146.8], seconds: 0.2 }
    :ended(:home) => Sound { hertz: [392.0, 523.3, 659.3, 784.0, 1046.5], seconds: 1.0 }
    :ended(_) => Sound { hertz: [293.7, 246.9, 196.0, 146.8], seconds: 0.9 }
  }
}

pub fn play(event: Event) {
  if not @is_on { return }
  if @audio is none and window.supports("AudioContext") { @audio = AudioContext() }
  context = @audio else return
  sound = sound_of(event)
  for index, hertz in sound.hertz {
    ring(context, hertz, context.current_time + F64(index) * seconds_between_tones, sound.seconds)
  }
}

fn ring(context: AudioContext, hertz: F64, start: F64, seconds: F64) {
  tone = OscillatorNode(context, frequency: hertz, type: :triangle)
  volume = GainNode(context)
  volume.gain.set_value_at_time(0.0, start)
  volume.gain.linear_ramp_to_value_at_time(0.12, start + 0.005)
  volume.gain.exponential_ramp_to_value_at_time(0.001, start + seconds)
  tone.connect(volume)
  volume.connect(context.destination)
  tone.start(start)
  tone.stop(start + seconds)
}
