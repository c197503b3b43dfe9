// The original in its picture, with fields for trying other words in it.
import ../rules/geometry { picture_height, picture_width }
import ../state/editor
import ../state/project
import ./picture { Footage, Layers }

pub view Stage() {
  <section class="stage" aria-label="Stage">
    <div class="sample">
      <label>
        "Try a name"
        <input
          value={project.template.sample.name}
          on.input={project.change_template(it => it.sample.name = value, field: "sample name")}
        />
      </label>
      <label>
        "and a role"
        <input
          value={project.template.sample.role}
          on.input={project.change_template(it => it.sample.role = value, field: "sample role")}
        />
      </label>
    </div>
    <div class="room">
      <svg
        viewBox="0 0 {picture_width} {picture_height}"
        role="img"
        aria-label="The original caption"
      >
        <Footage/>
        <Layers places={project.sample_places} scene={editor.scene}/>
      </svg>
    </div>
  </section>
}
