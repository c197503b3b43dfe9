// A list's header, and how it reads the lines below it.
import csv
import ./cells { cell_at, is_time, rejoin }
import ./columns { Columns, usual_columns }
import ./entry { Entry, tidy }
import ./headings { says_frames }
import ./rate { counted_in_frames }

pub type Header {
  headings: List<Text>,
  pub readonly columns: Columns,
  pub readonly counts_frames: Bool,
}

pub fn Header.of(cells: [Text]) -> Header? {
  columns = try Columns.named_by(cells)
  Header {
    headings: cells.map(tidy),
    columns,
    counts_frames: says_frames(cell_at(cells, columns.time)),
  }
}

pub fn Header.ignored(self) -> List<Int> {
  // Every column either gives a field or is said to be ignored, and none is both.
  claim every index in 0..@headings.size {
    result.has(index)
      != (index == @columns.name
        or index == @columns.role
        or index == @columns.time
        or index == @columns.start
        or index == @columns.end)
  }

  List.filled_by(@headings.size, index => Int(index)).filter(index => @columns.ignores(index))
}

// Names a column by its heading, or by its place where that doesn't tell it from the others.
pub fn Header.label(self, index: Int) -> Text {
  heading = @headings[index]
  if heading.is_empty() { return "column {index + 1}" }
  if @headings.count(other => other == heading) > 1 { return "“{heading}” (column {index + 1})" }
  "“{heading}”"
}

// An entry outlives its header, so its time has to carry the heading's unit.
pub fn Header.with_unit(self, take entry: Entry) -> Entry {
  if @counts_frames { entry.time = counted_in_frames(entry.time) }
  entry
}

pub fn Header.read(self, cells: [Text], separator: csv.Separator) -> Entry {
  claim result.name == cell_at(cells, @columns.name)
  claim result.role == cell_at(cells, @columns.role)
  claim result.start == cell_at(cells, @columns.start)
    and result.end == cell_at(cells, @columns.end)
  spec own_time = cell_at(cells, @columns.time)
  claim if cells.size <= @columns.count { result.time == own_time }

  // However long the line, the time has no other cell in it, unless that may be its own decimals
  // or is set off by a bar, which no screen time has.
  claim result.time == own_time
    or result.time == ""
    or ((@columns == usual_columns or @columns.end is not none) and result.time.has('|'))
    or (separator == ','
      and own_time != ""
      and @columns.time == @columns.count - 1
      and not @columns.ignores(@columns.count - 2))

  entry = @columns.read(cells)
  extras = @columns.extras(cells)
  if extras.is_empty() { return entry }
  Entry { ..entry, time: @time_of_long_line(cells, extras, separator) }
}

// A separator inside any cell may have pushed the rest along, so this is a time that can't be read,
// unless the separator was its own decimal comma.
fn Header.time_of_long_line(self, cells: [Text], extras: [Text], separator: csv.Separator) -> Text {
  own = cell_at(cells, @columns.time)
  if separator == ',' and @may_have_decimals(cells) {
    whole = rejoin(own, extras, separator)
    if is_time(whole) { return whole }
  }

  if @columns != usual_columns and @columns.end is none { return "" }

  // This is most often a role with a comma in it, so the rest of the line is left in view. Beside
  // an Out, an empty time wouldn't be flagged.
  "{own} | {extras.map(tidy).join(" | ")}"
}

// The time is the last column, and the line goes straight on from it. An ignored column just before
// it could hold a number too.
fn Header.may_have_decimals(self, cells: [Text]) -> Bool {
  last = @columns.count - 1
  @columns.time == last
    and not @columns.ignores(last - 1)
    and cell_at(cells, last) != ""
    and cell_at(cells, last + 1) != ""
}
