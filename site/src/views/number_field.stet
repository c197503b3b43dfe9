import ../rules/track { largest_value }

// A whole number, which is brought within its limits when it's entered.
pub view NumberField(
  label: Str,
  number: Int,
  unit: Str,
  on.enter: Int,
  least: Int = 0,
  most: Int = largest_value,
) {
  <label class="setting">
    <span>{label}</span>
    <span class="input">
      <input
        type="number"
        aria-label={label}
        value={number}
        on.change={on.enter(value.clamp(least, most))}
      />
      <span class="muted">{unit}</span>
    </span>
  </label>
}
