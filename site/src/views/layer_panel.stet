// The selected layer's settings, and its values at the playhead.
import icons { Icon }
import ../rules/diamond { remove_key }
import ../rules/layer { Anchor, Layer, Property, Tie }
import ../rules/track { Ease, Keyframe }
import ../state/editor
import ../state/project
import ./icon_button { IconButton }
import ./number_field { NumberField }

fn change(layer: Layer, make_change: fn(edit Layer), field: Str? = none) {
  project.change_template(it => it.change_layer(layer.id, make_change), field: field)
}

pub view LayerPanel(layer: Layer) {
  <div class="settings">
    <div class="title-row">
      <input
        type="color"
        aria-label="Color"
        value={layer.color}
        on.input={change(layer, it => it.color = value, field: "color")}
      />
      <input
        aria-label="Layer's name"
        value={layer.name}
        on.input={change(layer, it => it.name = value, field: "layer name")}
      />
      <IconButton
        icon={icons.copy_plus}
        label="Duplicate layer"
        on.click={editor.duplicate_layer(layer.id)}
      />
      <IconButton
        icon={icons.trash}
        label="Delete layer"
        on.click={project.change_template(it => it.remove_layer(layer.id))}
      />
    </div>
    if layer.is_text() { <TextSettings layer={layer}/> } else { <BoxSettings layer={layer}/> }
    <AnchorSettings layer={layer}/>
  </div>
  <div class="settings" on.focusin={editor.playhead.pause()}>
    <h2>"At frame {editor.playhead.frame}"</h2>
    for property in Property.all { <PropertyRow layer={layer} property={property}/> }
    <small class="muted">
      "Press a diamond to add a keyframe. Then move the playhead and change the value, to make a move."
    </small>
  </div>
}

view TextSettings(layer: Layer) {
  <NumberField
    label="Font size"
    unit="px"
    number={layer.height}
    least={1}
    on.enter={change(layer, it => it.height = value)}
  />
  <label class="setting">
    <span>"Bold"</span>
    <input
      type="checkbox"
      role="switch"
      checked={layer.is_bold}
      on.change={change(layer, it => it.is_bold = checked)}
    />
  </label>
  <label class="setting">
    <span>"Must fit inside"</span>
    <select value={layer.background} on.change={change(layer, it => it.background = value)}>
      <option value="">"The safe area only"</option>
      for box in project.template.layers if not box.is_text() {
        <option value={box.id}>{box.name}</option>
      }
    </select>
  </label>
}

view BoxSettings(layer: Layer) {
  <TieField label="Width tied to" tie={layer.fits} on.pick={project.tie_width(layer.id, value)}/>
  <NumberField
    label={if layer.fits == :nothing { "Width" } else { "Extra width" }}
    unit="px"
    number={layer.width}
    on.enter={change(layer, it => it.width = value)}
  />
  <NumberField
    label="Height"
    unit="px"
    number={layer.height}
    on.enter={change(layer, it => it.height = value)}
  />
  <NumberField
    label="Corners"
    unit="px"
    number={layer.radius}
    on.enter={change(layer, it => it.radius = value)}
  />
}

view AnchorSettings(layer: Layer) {
  <label class="setting">
    <span>"Anchor"</span>
    <select value={layer.anchor} on.change={change(layer, it => it.anchor = value)}>
      for anchor in Anchor.all { <option value={anchor.name}>{anchor.label}</option> }
    </select>
  </label>
  <TieField
    label="Pushed along by"
    tie={layer.follows}
    on.pick={change(layer, it => it.follows = value)}
  />
  if layer.follows != :nothing {
    <NumberField
      label="Share of its width"
      unit="%"
      number={layer.follow_percent}
      least={-100}
      most={100}
      on.enter={change(layer, it => it.follow_percent = value)}
    />
  }
}

view TieField(label: Str, tie: Tie, on.pick: Tie) {
  <label class="setting">
    <span>{label}</span>
    <select value={tie} on.change={on.pick(value)}>
      for choice in Tie.all { <option value={choice.name}>{choice.label}</option> }
    </select>
  </label>
}

view PropertyRow(layer: Layer, property: Property) {
  live frame = editor.playhead.frame
  live track = layer.track(property)
  live keyframe = @track.key_at(@frame)

  // A press enters what's been typed, which may fill the diamond before the click arrives.
  var was_empty = false

  fn click_diamond(event: PointerEvent) {
    is_by_pointer = event.click_count > 0
    if @keyframe is none {
      editor.add_key_at_playhead(layer.id, property)
    } else if not (is_by_pointer and @was_empty) {
      project.change_template(it => remove_key(edit it, layer.id, property, @frame))
    }
  }

  fn put(changed: Keyframe) {
    project.change_template(it => it.change_track(layer.id, property, keys => keys.put(changed)))
  }

  <div class="property">
    <NumberField
      label={property.label}
      unit={property.unit}
      number={project.template.value_at(layer, property, @frame)}
      least={property.least}
      on.enter={project.change_template(it => it.set_value(layer.id, property, @frame, value))}
      on.press_elsewhere={@was_empty = @keyframe is none}
    />
    <button
      class="ghost icon"
      class.animated={@track.is_animated()}
      aria-label="Keyframe for {property.label}"
      aria-pressed={@keyframe is not none}
      on.click={click_diamond(event)}
    >
      <Icon name={icons.diamond}/>
    </button>
    if @keyframe is some(keyframe) {
      <select
        aria-label="Ease for {property.label}"
        data-tip="How the move arrives here"
        value={keyframe.whole_ease()}
        on.change={if value is some(ease) { put(keyframe.with_ease(ease)) }}
      >
        if keyframe.whole_ease() is none { <option value="">"Split curve"</option> }
        for ease in Ease.all { <option value={ease.name}>{ease.label}</option> }
      </select>
    }
  </div>
}
