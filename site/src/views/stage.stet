// The original in its picture, with fields for trying other words in it.
import ../rules/direction { Direction }
import ../rules/geometry { Outline, picture_height, picture_width }
import ../state/drag
import ../state/editor
import ../state/project
import ./picture { Footage, Frame, Layers }
import ./steps { Steps }

pub view Stage() {
  <section class="stage" aria-label="Stage">
    <Steps/>
    <div class="sample">
      <label>
        "Try a name"
        <input
          dir={Direction.of(project.template.sample.name).name}
          value={project.template.sample.name}
          on.input={project.change_template(it => it.sample.name = value, field: "sample name")}
        />
      </label>
      <label>
        "and a role"
        <input
          dir={Direction.of(project.template.sample.role).name}
          value={project.template.sample.role}
          on.input={project.change_template(it => it.sample.role = value, field: "sample role")}
        />
      </label>
    </div>
    <div class="room">
      <svg
        viewBox="0 0 {picture_width} {picture_height}"
        role="img"
        aria-label="The original caption"
        on.pointerdown={drag.press_stage(event)}
        on.pointermove={drag.move_on_stage(event)}
        on.pointerup={drag.release()}
        on.pointercancel={drag.cancel()}
      >
        <Footage/>
        <Layers footprints={project.sample_footprints} scene={editor.scene}/>
        if editor.subject == :layer and not editor.playhead.is_playing { <Selection/> }
      </svg>
    </div>
  </section>
}

view Selection() {
  for index, layer in project.template.layers if layer.id == editor.layer?.id {
    <Frame
      class="selection"
      bounds={Outline.of(layer, project.sample_footprints[index], editor.scene[index]).bounds()}
    />
  }
}
