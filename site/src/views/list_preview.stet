// The captions that a pasted list would give.
import fields
import extra/data_table { column }
import ../rules/roster { Entry }
import ../state/project

data Row { number: Int, name: Text, role: Text, frames: Int? }
pub Row is fields.Fields

fn Row.of(number: Int, entry: Entry) -> Row {
  words = entry.words()
  Row {
    number,
    name: words.name,
    role: words.role,
    frames: project.template.rate.read_time(entry.time),
  }
}

pub view ListPreview(entries: List<Entry>) {
  live columns = [
    column("name", "Name", sortable: false, cell_class: "wrap"),
    column("role", "Role", sortable: false, cell_class: "wrap"),
    column("frames", "Screen time", sortable: false, width: 120),
  ]
  live rows = List.filled_by(entries.size, index => Row.of(index + 1, entries[index]))
  live table = data_table.table(@rows, row => "{row.number}", @columns, is_paged: false)

  <data_table.Table table={@table} label="The captions in this list" class="preview" cards={false}>
    view cell(row, field) {
      match field {
        "name" => <span class="words">{row.name}</span>
        "role" => <span class="words">{row.role}</span>
        else => <Time frames={row.frames}/>
      }
    }
  </data_table.Table>
}

view Time(frames: Int?) {
  rate = project.template.rate

  <div class="time">
    if frames is some(count) {
      <span>{rate.in_seconds(count)}</span>
    } else {
      <span class="badge danger">"No time"</span>
    }
    if rate.is_over_a_minute(frames) { <span class="badge warning">"Over a minute"</span> }
  </div>
}
