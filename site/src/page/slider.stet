// The slider for one strain's willingness.
import browser
import ../rules/strains { Percent, Strain }
import ./finger { Finger }

pub view Slider(strain: Strain, percent: Percent, on.slide: Percent) {
  var touch = Finger.absent
  var field: HTMLInputElement? = none

  fn watch(input: HTMLInputElement) {
    @field = input
    input.on_touchstart(event => @touch.touch(event.cancelable), passive: false)
  }

  fn put_knob(at: Percent) {
    if @field is some(field) { field.value = "{at}" }
  }

  // The label hears the moves, since an input that heard presses too would capture the mouse.
  <label class="slider strain-{strain.name}" on.pointermove={@touch.move(event)}>
    <span>{strain.label}</span>
    <input
      type="range"
      min="0"
      max="100"
      aria-label="{strain.label} willingness"
      value={percent}
      on.mount={watch(element)}
      on.input={if @touch.allows(value) { on.slide(value) } else { put_knob(percent) }}
      on.pointerdown={@touch.press(event)}
      on.pointerup={if @touch.lift() is some(tapped) { on.slide(tapped) }}
      on.pointercancel={@touch.cancel()}
      on.touchend={@touch.forget()}
      on.touchcancel={@touch.forget()}
      on.keydown={@touch.forget()}
    />
    <span class="percent">"{percent}%"</span>
  </label>
}
