// The selected caption's line of the list, and what's wrong with it.
import icons { Icon }
import ../rules/caption { Caption }
import ../rules/cue { with_out, with_time }
import ../rules/direction { Direction }
import ../rules/entry { Entry }
import ../rules/lineup { advise }
import ../rules/report { problems, why_not_offered }
import ../state/download
import ../state/project
import ./icon_button { IconButton }
import ./words { Saying }

fn change(caption: Caption, field: Str?, make_change: fn(edit Entry)) {
  project.change_entries(entries => make_change(edit entries[caption.number - 1]), field: field)
}

pub view EntryFields(caption: Caption) {
  entry = project.entries.get(caption.number - 1) else return

  // An empty field shows what the others give it.
  given_time = caption.schedule.frames.map(frames => project.template.rate.in_seconds(frames))
  given_out = caption.placement.slot.map(slot => project.template.counting().write(slot.end))

  <div class="fields">
    <label class="words">
      "Name"
      <input
        dir={Direction.of(entry.name).name}
        value={entry.name}
        on.input={change(caption, "name", it => it.name = value)}
      />
    </label>
    <label class="words">
      "Role"
      <input
        dir={Direction.of(entry.role).name}
        value={entry.role}
        on.input={change(caption, "role", it => it.role = value)}
      />
    </label>
    <label>
      "In"
      <input
        placeholder="HH:MM:SS:FF"
        value={entry.start}
        on.input={change(caption, "in", it => it.start = value)}
      />
    </label>
    <label>
      "Out"
      <input
        placeholder={given_out else "HH:MM:SS:FF"}
        value={entry.end}
        on.input={change(caption, "out", it => it = with_out(it, value))}
      />
    </label>
    <label>
      "On screen for"
      <input
        placeholder={given_time else "Seconds"}
        value={entry.time}
        on.input={change(caption, "time", it => it = with_time(it, value))}
      />
    </label>
    <button
      aria-label="Download this caption's pictures"
      disabled={not caption.is_ready() or download.is_running}
      on.click={download.start([caption])}
    >
      <Icon name={icons.download}/>"Pictures"
    </button>
    <IconButton
      icon={icons.trash}
      label="Remove caption"
      on.click={project.change_entries(it => _ = it.remove(caption.number - 1))}
    />
  </div>
}

pub view Verdict(caption: Caption) {
  live entry = project.entries.get(caption.number - 1)
  live advice = if @entry is some(entry) {
    advise(caption, entry, project.rig, project.captions)
  } else {
    none
  }

  <div class="verdict" class.flagged={not caption.is_ready()} role="status">
    <div>
      if caption.is_ready() {
        <p>
          <b>"Ready. "</b>
          "Its words keep still for {caption.schedule.still} frames, and take {caption.schedule.to_read} to read."
        </p>
      }
      for problem in problems(caption, project.rig) key problem.title {
        <p>
          <b>"{problem.title}. "</b>
          <Saying sentence={problem.detail}/>
        </p>
      }
      if @advice is some(advice) and advice.obstacle is some(obstacle) {
        <p><Saying sentence={why_not_offered(advice.time, obstacle)}/></p>
      }
    </div>
    if @advice is some(advice) and advice.obstacle is none {
      <button on.click={change(caption, none, it => it = with_time(it, advice.time))}>
        "Make it {advice.time}"
      </button>
    }
  </div>
}
