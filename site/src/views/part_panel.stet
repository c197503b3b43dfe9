// Marks the selected part as fixed, stretchable or repeating.
import icons
import ../rules/template { Kind }
import ../state/project
import ./icon_button { IconButton }
import ./kind_icon { KindIcon }
import ./number_field { LimitField, NumberField }

pub view PartPanel(index: Int) {
  part = project.template.parts.get(index) else return
  jumping = project.rig.jumping_layers(index)

  <div class="settings">
    <div class="title-row">
      <input
        aria-label="Part's name"
        value={part.name}
        on.input={project.change_template(it => it.parts[index].name = value, field: "part name")}
      />
      <IconButton
        icon={icons.trash}
        label="Delete part"
        disabled={project.template.parts.size == 1}
        on.click={project.change_template(it => it.remove_part(index))}
      />
    </div>
    <NumberField
      label={if part.kind == :repeat { "One cycle" } else { "Length" }}
      unit="frames"
      number={part.frames}
      on.enter={project.change_template(it => project.resize_part(edit it, index, value))}
    />
    if part.kind == :stretch {
      <LimitField
        label="Longest"
        limit={part.longest}
        on.enter={project.change_template(it => it.parts[index].longest = value)}
      />
      if project.rig.beats[index].longest != part.longest {
        <p class="alert warning">
          "A move is never sped up, so this limit counts as {part.frames.with_noun("frame", "frames")}. To go quicker, lower the Length."
        </p>
      }
    }
  </div>
  <div class="settings">
    <h2>"In each caption, this part is"</h2>
    for kind in Kind.all {
      <button
        class="choice kind-{kind.name}"
        aria-label={kind.label}
        aria-pressed={part.kind == kind}
        on.click={project.change_template(it => it.parts[index].kind = kind)}
      >
        <b><KindIcon kind={kind}/>{kind.label}</b>
        <small>{kind.meaning}</small>
      </button>
    }
    if project.rig.beats[index].pace == :drift {
      <p class="muted">
        "Something moves here, so every caption gives this part at least {part.frames.with_noun("frame", "frames")}."
      </p>
    }
    if not jumping.is_empty() {
      <p class="alert warning">
        "This cycle doesn't end as it begins, so these will jump: {jumping.join(", ")}."
      </p>
    }
  </div>
}
