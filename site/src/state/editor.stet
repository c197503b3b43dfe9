// Where the designer is in the template.
import widgets/toasts
import ../rules/diamond { add_key }
import ../rules/layer { Content, Property }
import ../rules/presets { Preset }
import ../rules/splitting { split_part }
import ../rules/template { Template }
import ./player { player }
import ./project

// The page opens partway through, where there's something to see.
pub live playhead = player(
  project.template.frames(),
  project.template.rate.per_second(),
  first_shown: project.template.frames() * 3 / 5,
)

pub live scene = project.rig.scene(project.rig.as_drawn(), @playhead.frame)

// What the inspector is showing.
pub table Subject | label: Str {
  layer           | "Layer"
  part            | "Part"
  template        | "Template"
}

pub var subject = Subject.layer
var chosen_layer: Int? = none
var chosen_part = 0

// An undo can take away what was chosen, so these fall back on something that's there.
pub live layer = project.template.layers.first_where(it => it.id == @chosen_layer)
  else project.template.layers.first()

pub live part_index: Int = min(@chosen_part, project.template.parts.size - 1)

pub fn inspect(chosen: Subject) { @subject = chosen }

pub fn select_layer(id: Int) {
  @chosen_layer = id
  @subject = :layer
}

pub fn select_part(index: Int) {
  @chosen_part = index
  @subject = :part
}

// The frame rate, drop-frame and the reading speed belong to the job and not to the look, so they
// stay.
pub fn start_from(preset: Preset) {
  project.change_template(it => it = Template {
    ..preset.template(),
    sample: it.sample,
    rate: it.rate,
    is_drop_frame: it.is_drop_frame,
    reading_speed: it.reading_speed,
  })

  @playhead.go_to(project.template.frames() * 3 / 5)
}

pub fn add_layer(content: Content) {
  select_layer(project.template.unused_layer_id())
  project.change_template(it => it.add_layer(content))
}

pub fn duplicate_layer(id: Int) {
  select_layer(project.template.unused_layer_id())
  project.change_template(it => it.duplicate_layer(id))
}

pub fn split_at_playhead() {
  frame = @playhead.frame
  project.change_template(it => {
    split_part(edit it, frame) catch refusal {
      refuse("A split here would change the animation: {refusal.reason()}.")
    }
  })

  select_part(project.template.part_at(frame))
}

pub fn add_key_at_playhead(id: Int, property: Property) {
  project.change_template(it => {
    add_key(edit it, id, property, @playhead.frame) catch refusal {
      refuse("A keyframe here would change the animation: {refusal.reason()}.")
    }
  })
}

fn refuse(why: Str) { toasts.show("{why} Try another frame.", kind: :error) }
