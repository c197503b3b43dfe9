// The settings that every layer and caption share.
import widgets/combobox { Combobox }
import ../rules/geometry { picture_height, picture_width }
import ../rules/rate { Rate }
import ../rules/timecode { counting_for }
import ../state/project
import ./number_field { NumberField }

const common_fonts: List<Text> = ["Arial", "Courier New", "Georgia", "Times New Roman", "Verdana"]

pub view TemplatePanel() {
  <div class="settings">
    <h2>"Look"</h2>
    <FontField/>
    if project.has_font {
      <small class="muted">"Type the name of any font that's installed here."</small>
    } else {
      <p class="alert warning">
        "This browser can't find that font, so text is drawn and measured in another."
      </p>
    }
    <NumberField
      label="From the left"
      unit="px"
      number={project.template.origin_x}
      most={picture_width}
      on.enter={project.change_template(it => it.origin_x = value)}
    />
    <NumberField
      label="From the top"
      unit="px"
      number={project.template.origin_y}
      most={picture_height}
      on.enter={project.change_template(it => it.origin_y = value)}
    />
  </div>
  <div class="settings">
    <h2>"Timing"</h2>
    <label class="setting">
      <span>"Frame rate"</span>
      <select
        value={project.template.rate}
        on.change={project.change_template(it => it.rate = value)}
      >
        for rate in Rate.all { <option value={rate.name}>"{rate.label} fps"</option> }
      </select>
    </label>
    if counting_for(project.template.rate, true).is_drop_frame() {
      <label class="setting">
        <span>"Drop-frame"</span>
        <input
          type="checkbox"
          role="switch"
          checked={project.template.is_drop_frame}
          on.change={project.change_template(it => it.is_drop_frame = checked)}
        />
      </label>
    }
    <NumberField
      label="Reading speed"
      unit="characters/s"
      number={project.template.reading_speed}
      least={1}
      most={100}
      on.enter={project.change_template(it => it.reading_speed = value)}
    />
    <small class="muted">
      "The name and role have to keep still for long enough to be read at this speed, and for at least a second. The entrance and exit don't count."
    </small>
  </div>
}

view FontField() {
  fn set_font(font: Str) { project.change_template(it => it.font = font, field: "font") }

  <div class="setting">
    <span>"Font"</span>
    <Combobox
      aria-label="Font"
      text={project.template.font}
      options={common_fonts}
      on.input={set_font(value)}
      on.pick={set_font(value)}
    >
      view row(font) { {font} }
    </Combobox>
  </div>
}
