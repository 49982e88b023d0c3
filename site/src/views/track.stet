// What Time and the aim's sliders have in common.
import icons { Icon }

// One step can decide a throw, and that's finer than a finger can slide, so there are buttons too.
// The slider itself goes between them. `on.step` gets -1 or 1.
pub view Track(name: Str, is_disabled: Bool = false, children: view(), on.step: Int) {
  <div class="track">
    <button
      class="ghost icon small"
      aria-label="{name} down"
      disabled={is_disabled}
      on.click={on.step(-1)}
    >
      <Icon name={icons.minus}/>
    </button>
    children()
    <button
      class="ghost icon small"
      aria-label="{name} up"
      disabled={is_disabled}
      on.click={on.step(1)}
    >
      <Icon name={icons.plus}/>
    </button>
  </div>
}

pub view Reading(text: Str, ...span) {<span class="reading" ...>{text}</span>}
