// The selected caption's line of the list, and what's wrong with it.
import icons
import ../rules/caption { Caption }
import ../rules/report { problems }
import ../rules/roster { Entry }
import ../state/project
import ./icon_button { IconButton }

fn change(caption: Caption, field: Str?, make_change: fn(edit Entry)) {
  project.change_entries(entries => make_change(edit entries[caption.number - 1]), field: field)
}

pub view EntryFields(caption: Caption) {
  entry = project.entries.get(caption.number - 1) else return

  <div class="fields">
    <label>
      "Name" <input value={entry.name} on.input={change(caption, "name", it => it.name = value)}/>
    </label>
    <label>
      "Role" <input value={entry.role} on.input={change(caption, "role", it => it.role = value)}/>
    </label>
    <label>
      "On screen for"
      <input
        placeholder="Seconds"
        value={entry.time}
        on.input={change(caption, "time", it => it.time = value)}
      />
    </label>
    <IconButton
      icon={icons.trash}
      label="Remove caption"
      on.click={project.change_entries(it => _ = it.remove(caption.number - 1))}
    />
  </div>
}

pub view Verdict(caption: Caption) {
  live needed =
    caption.time_needed(project.rig).map(frames => project.template.rate.in_seconds(frames))

  <div class="verdict" class.flagged={not caption.is_ready()} role="status">
    <div>
      if caption.is_ready() {
        <p>
          <b>"Ready. "</b>
          "Its words keep still for {caption.schedule.still} frames, and take {caption.schedule.to_read} to read."
        </p>
      }
      for problem in problems(caption, project.rig) key problem.title {
        <p><b>"{problem.title}. "</b>{problem.detail}</p>
      }
    </div>
    if @needed is some(time) {
      <button on.click={change(caption, none, it => it.time = time)}>"Make it {time}"</button>
    }
  </div>
}
