// Every caption, with how its time is spent and whether it's ready.
import fields
import extra/data_table { column }
import ../rules/caption { Caption }
import ../rules/direction { Direction }
import ../rules/report { problems }
import ../state/project
import ../state/review { Filter }
import ./timecodes { Timecodes }
import ./words { Words }

data Row { number: Int, name: Text, role: Text, start: Int?, frames: Int?, status: Text }
pub Row is fields.Fields

fn Row.of(caption: Caption) -> Row {
  Row {
    number: caption.number,
    name: caption.words.name,
    role: caption.words.role,
    start: caption.placement.slot?.start,
    frames: caption.schedule.frames,
    status: problems(caption, project.rig).map(problem => problem.title).join(" "),
  }
}

pub view CaptionList() {
  live columns = [
    column("name", "Caption", cell_class: "wrap", also_shows: ["role"]),
    column("start", "In / Out", width: 100, searchable: false),
    column(
      "frames",
      "Screen time",
      width: if project.has_timecodes { 120 } else { 150 },
      searchable: false,
    ),
    column("status", "Status", width: 110, cell_class: "card-top"),
  ].filter(it => it.field != "start" or project.has_timecodes)
  live table =
    data_table.table(review.listed.map(Row.of), row => "{row.number}", @columns, is_paged: false)

  <section class="captions" aria-label="Captions">
    <div class="bar">
      <FilterButtons/>
      <data_table.Search table={@table} dir={Direction.of(@table.shown_query.search).name}/>
    </div>
    <data_table.Table
      table={@table}
      label="Captions"
      class="scroller"
      empty="There are no captions here."
    >
      view cell(row, field) {
        if project.captions.get(row.number - 1) is some(caption) {
          match field {
            "name" => <NameCell caption={caption}/>
            "start" => if project.entries.get(row.number - 1) is some(entry) {
              <Timecodes entry={entry} slot={caption.placement.slot}/>
            }
            "frames" => <TimeCell caption={caption}/>
            else => <Status caption={caption}/>
          }
        }
      }
    </data_table.Table>
  </section>
}

pub view FilterButtons() {
  <div class="segmented" role="group" aria-label="Show">
    for filter in Filter.all {
      <button aria-pressed={review.filter == filter} on.click={review.set_filter(filter)}>
        "{filter.label} {project.captions.count(caption => filter.admits(caption))}"
      </button>
    }
  </div>
}

view NameCell(caption: Caption) {
  <button
    class="plain row-link who"
    aria-label="Caption {caption.number}: {caption.words.name}"
    aria-current={if review.caption?.number == caption.number { "true" } else { none }}
    on.click={review.select(caption.number)}
  >
    <small class="position">"{caption.number}"</small>
    <b><Words text={caption.words.name}/></b>
    <small><Words text={caption.words.role}/></small>
  </button>
}

// The bars share one scale, so that fixed parts can be seen to line up.
view TimeCell(caption: Caption) {
  frames = caption.schedule.frames else return

  <div class="time">
    <span>{project.template.rate.in_seconds(frames)}</span>
    <div class="spans">
      for index, part in project.template.parts key index {
        <i
          class="kind-{part.kind.name}"
          style.width="{F64(caption.schedule.spans[index].frames()) * 100.0 / F64(max(review.longest, 1))}%"
        ></i>
      }
    </div>
  </div>
}

pub view Status(caption: Caption) {
  <span class="flags">
    if caption.is_ready() { <span class="status success">"Ready"</span> }
    for problem in problems(caption, project.rig) key problem.title {
      <span class="badge danger">{problem.title}</span>
    }
  </span>
}
