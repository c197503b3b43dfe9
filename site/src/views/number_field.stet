import browser
import ../rules/timing { Limit }
import ../rules/track { largest_value }

// A press elsewhere may move the playhead or select another layer, and does so before the field
// loses the focus. Leaving it first enters the number where it was typed for.
fn leave_at_other_presses(field: HTMLElement) {
  document.on_pointerdown(press => {
    if not field.contains(press.target?.as<Node>()) { field.blur() }
  }, capture: true)
}

// A whole number, which is brought within its limits when it's entered.
pub view NumberField(
  label: Str,
  number: Int,
  unit: Str,
  on.enter: Int,
  least: Int = 0,
  most: Int = largest_value,
) {
  <label class="setting">
    <span>{label}</span>
    <span class="input">
      <input
        type="number"
        aria-label={label}
        value={number}
        on.mount={leave_at_other_presses(element)}
        on.change={on.enter(value.clamp(least, most))}
      />
      <span class="muted">{unit}</span>
    </span>
  </label>
}

// A number of frames, or none while it's empty.
pub view LimitField(label: Str, limit: Limit?, on.enter: Limit?) {
  <label class="setting">
    <span>{label}</span>
    <span class="input">
      <input
        type="number"
        aria-label={label}
        placeholder="No limit"
        value={limit}
        on.mount={leave_at_other_presses(element)}
        on.change={on.enter(value)}
      />
      <span class="muted">"frames"</span>
    </span>
  </label>
}
