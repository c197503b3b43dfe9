// One layer on the timeline. The selected one opens into a row for each property that's animated.
import ../rules/diamond { remove_key }
import ../rules/layer { Layer, Property }
import ../state/drag { percent }
import ../state/editor
import ../state/project

// A strip of time. It follows any drag that begins in it, and draws its piece of the playhead.
pub view Lane(children: view(), ...div) {
  <div
    class="lane"
    on.pointerdown={drag.press_lane(event)}
    on.pointermove={drag.move_in_lane(event)}
    on.pointerup={drag.release()}
    on.pointercancel={drag.cancel()}
    ...
  >
    children()
    <i class="playhead" style.left="{percent(editor.playhead.frame)}%"></i>
  </div>
}

pub view LayerRows(layer: Layer) {
  live is_selected = editor.layer?.id == layer.id

  <div class="layer" class.selected={@is_selected}>
    <div class="timeline-row">
      <button
        class="plain name"
        aria-label="Layer {layer.name}"
        aria-expanded={@is_selected}
        on.click={editor.select_layer(layer.id)}
      >
        <i style.background-color="{layer.color}"></i><span>{layer.name}</span>
      </button>
      <Lane>
        for property in layer.animated() { <Moves layer={layer} property={property}/> }
      </Lane>
    </div>
    for property in layer.animated() if @is_selected {
      <div class="timeline-row" data-property={property.name}>
        <span class="property">{property.label}</span>
        <Lane>
          <Moves layer={layer} property={property}/>
          for index, keyframe in layer.track(property).keys key index {
            <Diamond id={layer.id} property={property} frame={keyframe.frame}/>
          }
        </Lane>
      </div>
    }
  </div>
}

view Moves(layer: Layer, property: Property) {
  for index, part in project.template.parts key index {
    for at, move in project.template.phrase(layer, property, index).moves key at {
      <i
        class="move kind-{part.kind.name}"
        style.left="{percent(project.template.start_of(index) + move.start)}%"
        style.width="{percent(move.frames())}%"
        on.pointerdown={editor.select_layer(layer.id)}
      ></i>
    }
  }
}

view Diamond(id: Int, property: Property, frame: Int) {
  fn nudge(distance: Int) {
    var landed = frame
    project.change_template(
      it => landed = it.slide_key(id, property, frame, frame + distance),
      field: "nudge",
    )
    editor.playhead.go_to(landed)
  }

  fn press(event: KeyEvent) {
    match event.key {
      "ArrowLeft" => nudge(-1)
      "ArrowRight" => nudge(1)
      "Enter" => editor.playhead.go_to(frame)
      "Delete" | "Backspace" =>
        project.change_template(it => remove_key(edit it, id, property, frame))
      else => return
    }

    event.prevent_default()
    event.stop_propagation()
  }

  <button
    class="plain diamond"
    style.left="{percent(frame)}%"
    aria-label="{property.label} keyframe at {frame}"
    on.pointerdown={
      editor.select_layer(id)
      drag.hold(:keyframe(id, property, frame), event)
    }
    on.keydown={press(event)}
  ></button>
}
