import browser
import ../rules/timing { Limit }
import ../rules/track { largest_value }

// A whole number, which is brought within its limits when it's entered.
pub view NumberField(
  label: Str,
  number: Int,
  unit: Str,
  on.enter: Int,
  on.press_elsewhere,
  least: Int = 0,
  most: Int = largest_value,
) {
  <Field
    label={label}
    unit={unit}
    value={number}
    on.change={on.enter(value.clamp(least, most))}
    on.press_elsewhere={on.press_elsewhere()}
  />
}

// A number of frames, or none while it's empty.
pub view LimitField(label: Str, limit: Limit?, on.enter: Limit?) {
  <Field
    label={label}
    unit="frames"
    placeholder="No limit"
    value={limit}
    on.change={on.enter(value)}
  />
}

// `on.press_elsewhere` comes before that press has entered what was typed.
view Field(label: Str, unit: Str, on.press_elsewhere, ...input) {
  // A press elsewhere may move the playhead or select another layer, and does so before the field
  // loses the focus. Leaving it first enters the number where it was typed for.
  fn leave_at_other_presses(field: HTMLElement) {
    document.on_pointerdown(press => {
      if field.contains(press.target?.as<Node>()) { return }
      on.press_elsewhere()
      field.blur()
    }, capture: true)
  }

  <label class="setting">
    <span>{label}</span>
    <span class="input">
      <input type="number" aria-label={label} on.mount={leave_at_other_presses(element)} .../>
      <span class="muted">{unit}</span>
    </span>
  </label>
}
