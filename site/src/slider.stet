// A slider that ignores the second half of a double click or tap on something else, such as the
// button that opened its step. Stet drops that half's click, but a slider moves as soon as it's
// pressed. Such a *stray* press is caught in two places, and neither would do alone:
// - on pointerdown, which sets `is_stray`. A finger moves the slider with no mousedown, and
//   canceling a pointerdown doesn't stop it, so the input that follows is ignored instead.
// - on mousedown, which is canceled. Only it has the browser's count of clicks, which tells a slow
//   double click. Canceling it also keeps the focus off the slider, where a key would move it.

// A touch comes with no count of taps, so a second one is told by how soon and how near it is.
const soon_ms = 500.0
const near_pixels = 30.0

// `slider` is the label of the one that was pressed, if any was.
type Release { at_ms: F64, x: F64, y: F64, slider: Text? }

var latest: Release? = none

// A slider calls this when a press on it ends, and app.stet does for a press on anything else.
pub fn note_release(event: PointerEvent, slider: Text? = none) {
  @latest = Release { at_ms: event.time_stamp, x: event.client_x, y: event.client_y, slider }
}

fn follows_another_control(press: PointerEvent, slider: Text) -> Bool {
  first = @latest else return false
  is_soon = press.time_stamp - first.at_ms < soon_ms
  is_near = max((press.client_x - first.x).abs(), (press.client_y - first.y).abs()) < near_pixels
  first.slider != slider and (press.click_count > 1 or (is_soon and is_near))
}

pub view Slider(
  label: Text,
  amount: Int,
  unit: Str,
  least: Int,
  most: Int,
  on.slide: Int,
  step: Int = 1,
) {
  // It's true while a stray press is held. One that ends elsewhere sends no pointerup here, so
  // leaving the slider clears it too.
  var is_stray = false

  fn release(event: PointerEvent) {
    // Otherwise app.stet would note this press again, as one on something else, and a quick second
    // press on this slider would be taken for a stray.
    event.stop_propagation()

    // A stray press isn't noted as this slider's, or a third one would be let through.
    note_release(event, slider: if @is_stray { none } else { label })
    @is_stray = false
  }

  <label class="slider">
    <span>{label} <strong>"{amount}{unit}"</strong></span>
    <input
      type="range"
      aria-label={label}
      aria-valuetext="{amount}{unit}"
      min={least}
      max={most}
      step={step}
      value={amount}
      on.pointerdown={@is_stray = follows_another_control(event, label)}
      on.mousedown={if follows_another_control(event, label) { event.prevent_default() }}
      on.pointerup={release(event)}
      on.pointerleave={@is_stray = false}
      on.input={if not @is_stray { on.slide(value) }}
    />
  </label>
}
