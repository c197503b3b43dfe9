// The captions that a pasted list would give.
import fields
import extra/data_table { column }
import ../rules/cue { Cue }
import ../rules/entry { Entry }
import ../state/project
import ./timecodes { Timecodes }
import ./words { Words }

data Row { number: Int, name: Text, role: Text, frames: Int? }
pub Row is fields.Fields

fn Row.of(number: Int, entry: Entry) -> Row {
  words = entry.words()
  Row { number, name: words.name, role: words.role, frames: Cue.of(entry, project.template).frames }
}

pub view ListPreview(entries: List<Entry>) {
  live has_timecodes = entries.any(entry => entry.has_timecodes())
  live columns = [
    column("name", "Name", sortable: false, cell_class: "wrap"),
    column("role", "Role", sortable: false, cell_class: "wrap"),
    column("place", "In / Out", sortable: false, width: 120, has_data: false),
    column("frames", "Screen time", sortable: false, width: 120),
  ].filter(it => it.field != "place" or @has_timecodes)
  live rows = List.filled_by(entries.size, index => Row.of(index + 1, entries[index]))
  live table = data_table.table(@rows, row => "{row.number}", @columns, is_paged: false)

  <data_table.Table
    table={@table}
    label="The captions in this list"
    class="preview"
    cards={@has_timecodes}
  >
    view cell(row, field) {
      match field {
        "name" => <span class="words"><Words text={row.name}/></span>
        "role" => <span class="words"><Words text={row.role}/></span>
        "place" => if entries.get(row.number - 1) is some(entry) { <InAndOut entry={entry}/> }
        else => <Time frames={row.frames}/>
      }
    }
  </data_table.Table>
}

view InAndOut(entry: Entry) {
  placement = Cue.of(entry, project.template).placement

  <Timecodes entry={entry} slot={placement.slot}/>
  if placement.fault is not none { <span class="badge danger">"Bad timecode"</span> }
}

view Time(frames: Int?) {
  rate = project.template.rate

  <div class="time">
    if frames is some(count) {
      <span>{rate.in_seconds(count)}</span>
    } else {
      <span class="badge danger">"No time"</span>
    }
    if rate.is_over_a_minute(frames) { <span class="badge warning">"Over a minute"</span> }
  </div>
}
