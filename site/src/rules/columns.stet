// Which column gives each of a caption's fields.
import ./cells { cell_at, is_time }
import ./entry { Entry }
import ./headings {
  find_heading, find_time_heading, heads_timecodes, in_headings, is_heading, name_headings,
  out_headings, plain_heading, role_headings, time_headings,
}

// Which of a row's `count` cells has each field.
pub data Columns {
  name: Int?,
  role: Int?,
  time: Int?,
  start: Int? = none,
  end: Int? = none,
  count: Int,
}

pub const usual_columns = Columns { name: 0, role: 1, time: 2, count: 3 }

pub fn Columns.ignores(self, index: Int) -> Bool {
  index != @name and index != @role and index != @time and index != @start and index != @end
}

pub fn Columns.named_by(header: [Text]) -> Columns? {
  claim if result is some(columns) { columns.count == header.size }
  claim if result is some(columns) { is_headed(header, columns.name, name_headings) }
  claim if result is some(columns) {
    is_headed(header, columns.start, in_headings) and is_headed(header, columns.end, out_headings)
  }

  // No column of timecodes is taken for a role or a screen time.
  claim if result is some(columns) {
    every index, heading in header {
      if in_headings.has(plain_heading(heading)) or out_headings.has(plain_heading(heading)) {
        index != columns.role and index != columns.time
      }
    }
  }

  // Outside three columns with the name first, a field has a column just if a heading says so.
  claim if result is some(columns) and not (header.size == 3 and columns.name == 0) {
    is_headed(header, columns.role, role_headings)
      and is_headed(header, columns.time, time_headings)
  }

  if header.any(cell => is_time(cell)) or not header.any(cell => is_heading(cell)) { return none }
  name = find_heading(header, name_headings)
  (role, time) = (find_heading(header, role_headings), find_time_heading(header))
  (start, end) = (find_heading(header, in_headings), find_heading(header, out_headings))
  named = Columns { name, role, time, start, end, count: header.size }
  if header.size != 3 or name != 0 { return named }

  // This is laid out like a list with no header, so a field takes the first column that's left.
  var spare = List<Int>()
  for index in reverse 0..header.size {
    if named.ignores(index) and not heads_timecodes(header[index]) { spare.push(index) }
  }

  Columns { ..named, role: role else spare.pop(), time: time else spare.pop() }
}

// The column has one of the known headings, or else there's no column, and no such heading.
spec fn is_headed(header: [Text], column: Int?, known: [Text]) -> Bool {
  match column {
    some(index) => 0 <= index < header.size and known.has(plain_heading(header[index]))
    none => every heading in header { not known.has(plain_heading(heading)) }
  }
}

pub fn Columns.guessed_from(cells: [Text]) -> Columns {
  if cells is [_, second] and is_time(second) {
    return Columns { name: 0, role: none, time: 1, count: 2 }
  }

  usual_columns
}

pub fn Columns.read(self, cells: [Text]) -> Entry {
  Entry {
    name: cell_at(cells, @name),
    role: cell_at(cells, @role),
    time: cell_at(cells, @time),
    start: cell_at(cells, @start),
    end: cell_at(cells, @end),
  }
}

// The cells past the last column, leaving out any that are blank.
pub fn Columns.extras(self, cells: [Text]) -> List<Text> {
  cells[min(@count, cells.size)..].filter(cell => not cell.is_blank())
}
