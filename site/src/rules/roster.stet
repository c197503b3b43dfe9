// Reads a pasted list of names, roles and screen times. No line is dropped for being wrong: it
// becomes a caption that's flagged, where it can be seen and mended.
import csv
import unicode
import ./rate { Rate, counted_in_frames, without_unit }
import ./template { Words }

// `time` is kept as it was written, so "4.5" stays 4.5 seconds if the frame rate changes. So are
// `start` and `end`, which are the In and the Out.
pub data Entry { name: Text, role: Text = "", time: Text = "", start: Text = "", end: Text = "" }

pub fn Entry.words(self) -> Words { Words { name: tidy(@name), role: tidy(@role) } }

pub fn Entry.has_timecodes(self) -> Bool {
  not (unicode.trim(@start).is_empty() and unicode.trim(@end).is_empty())
}

fn tidy(text: Str) -> Text { unicode.words(text).join(" ") }

// `header` is the one that the entries were read by.
pub data Roster { entries: List<Entry> = [], header: Header? = none }

pub fn read_list(pasted: Str) -> Roster fails csv.ParseError {
  separator = separator_of(pasted)
  var rows = csv.rows(csv.repair(pasted, separator, loose_quotes), separator)
  rows.retain(cells => not is_blank(cells))
  if rows.is_empty() { return Roster {} }
  at = likeliest_header(rows)
  header = Header.of(rows[at]) else return Roster { entries: read_by_position(rows, separator) }
  below = rows[at + 1..].map(cells => header.with_unit(header.read(cells, separator)))
  Roster { entries: read_by_position(rows[..at], separator) + below, header }
}

fn read_by_position(rows: [List<Text>], separator: csv.Separator) -> List<Entry> {
  rows.map(cells => Columns.guessed_from(cells).read(cells, separator))
}

// A sheet may have a title above its header. One known word is too little to go by there, since
// someone's role may be "Speaker".
fn likeliest_header(rows: [List<Text>]) -> Int {
  for index, cells in rows {
    if cells.any(cell => is_time(cell)) { break }
    if cells.count(cell => is_heading(cell)) >= 2 { return index }
  }

  0
}

// People leave a space before a quoted cell, and put a nickname in quotes. A spreadsheet may copy
// such quotes just as they are.
const loose_quotes = csv.Leniency { quotes: :allow_stray, trim_around_quotes: true }

fn separator_of(pasted: Str) -> csv.Separator {
  if header_separator(pasted) is some(separator) { return separator }

  // A header of one column has no separator, so no tab below it is one.
  if is_heading(pasted.trim().cut('\n').0) { return csv.guess_separator(pasted.replace("\t", " ")) }

  // A tab most often comes from a spreadsheet's columns, while a comma is often inside a role.
  if pasted.trim().has('\t') { '\t' } else { csv.guess_separator(pasted) }
}

// Of two that split a header equally well, the first is taken.
const separators: List<csv.Separator> = ['\t', ',', ';', '|']

// A row of the list, as one separator would split it.
data Split { separator: csv.Separator, cells: List<Text> }

fn Split.headings(self) -> Int { @cells.count(cell => is_heading(cell)) }

// A lone heading that comes after another separator may just be a word in someone's role.
fn Split.opens_with_heading(self) -> Bool {
  at = @cells.find_where(cell => is_heading(cell)) else return false
  not @cells[..at].any(cell => separators.any(separator => cell.trim().has(separator)))
}

// Goes down the list with every separator at once, until one of them finds a header.
fn header_separator(pasted: Str) -> csv.Separator? {
  readings = separators.filter(it => pasted.has(it)).map(it => readable_rows(pasted, it))
  var is_first = true, of_first_line: csv.Separator? = none, timed = List<csv.Separator>()
  for index in 0..(readings.map(rows => rows.size).max() else 0) {
    splits = readings.filter_map(rows => rows.get(index))
    if splits.any(split => is_blank(split.cells)) { continue }

    // Once a separator has given a header or a screen time, a line that it splits is a caption.
    parted = splits.filter(split => split.cells.size >= 2)
    if parted.any(it => it.separator == of_first_line or timed.has(it.separator)) { break }
    with_time = splits.filter(split => split.cells.any(cell => is_time(cell)))
    timed.extend(with_time.map(split => split.separator))
    if with_time.is_empty()
        and parted.min_by(it => (-it.headings(), -it.cells.size)) is some(best) {
      if best.headings() >= 2 { return best.separator }
      if is_first and best.opens_with_heading() { of_first_line = best.separator }
    }

    is_first = false
  }

  of_first_line
}

// The rows before the first that can't be read.
fn readable_rows(pasted: Str, separator: csv.Separator) -> List<Split> {
  repaired = csv.repair(pasted, separator, loose_quotes)
  var reader = csv.reader(repaired, separator), rows = List<Split>()
  while (reader.next() catch _ { false }) { rows.push(Split { separator, cells: reader.row }) }
  rows
}

fn is_blank(cells: [Text]) -> Bool { cells.all(cell => tidy(cell).is_empty()) }

pub type Header {
  headings: List<Text>,
  pub readonly columns: Columns,
  pub readonly counts_frames: Bool,
}

fn Header.of(cells: [Text]) -> Header? {
  columns = try Columns.named_by(cells)
  Header {
    headings: cells.map(tidy),
    columns,
    counts_frames: says_frames(cell_at(cells, columns.time)),
  }
}

pub fn Header.ignored(self) -> List<Int> {
  // Every column either gives a field or is said to be ignored, and none is both.
  claim every index in 0..@headings.size {
    result.has(index)
      != (index == @columns.name
        or index == @columns.role
        or index == @columns.time
        or index == @columns.start
        or index == @columns.end)
  }

  List.filled_by(@headings.size, index => Int(index)).filter(index => @columns.ignores(index))
}

// Names a column by its heading, or by its place where that doesn't tell it from the others.
pub fn Header.label(self, index: Int) -> Text {
  heading = @headings[index]
  if heading.is_empty() { return "column {index + 1}" }
  if @headings.count(other => other == heading) > 1 { return "“{heading}” (column {index + 1})" }
  "“{heading}”"
}

// An entry outlives its header, so its time has to carry the heading's unit.
fn Header.with_unit(self, take entry: Entry) -> Entry {
  if @counts_frames { entry.time = counted_in_frames(entry.time) }
  entry
}

fn Header.read(self, cells: [Text], separator: csv.Separator) -> Entry {
  claim result.name == cell_at(cells, @columns.name)
  claim result.role == cell_at(cells, @columns.role)
  claim result.start == cell_at(cells, @columns.start)
    and result.end == cell_at(cells, @columns.end)
  spec own_time = cell_at(cells, @columns.time)
  claim if cells.size <= @columns.count { result.time == own_time }

  // However long the line, the time has no other cell in it, unless that may be its own decimals
  // or is set off by a bar, which no screen time has.
  claim result.time == own_time
    or result.time == ""
    or ((@columns == usual_columns or @columns.end is not none) and result.time.has('|'))
    or (separator == ','
      and own_time != ""
      and @columns.time == @columns.count - 1
      and not @columns.ignores(@columns.count - 2))

  entry = @columns.read(cells, separator)
  if entry.time == cell_at(cells, @columns.time) { return entry }

  // The line has cells too many, and a separator inside any cell may have pushed the rest along.
  last = @columns.count - 1
  has_decimal_comma = separator == ','
    and @columns.time == last
    and is_time(entry.time)
    and cell_at(cells, last) != ""
    and cell_at(cells, last + 1) != ""
  if has_decimal_comma and not @columns.ignores(last - 1) { return entry }
  if @columns != usual_columns and @columns.end is none { return Entry { ..entry, time: "" } }

  // This is most often a role with a comma in it, so the rest of the line is left in view. Beside
  // an Out, an empty time wouldn't be flagged.
  Entry {
    ..entry,
    time: "{cell_at(cells, @columns.time)} | {filled_from(cells, last + 1).map(tidy).join(" | ")}",
  }
}

// Which of a row's `count` cells has each field.
pub data Columns {
  name: Int?,
  role: Int?,
  time: Int?,
  start: Int? = none,
  end: Int? = none,
  count: Int,
}

const usual_columns = Columns { name: 0, role: 1, time: 2, count: 3 }

fn Columns.ignores(self, index: Int) -> Bool {
  index != @name and index != @role and index != @time and index != @start and index != @end
}

const name_headings: List<Text> = ["name", "full name", "speaker"]
const role_headings: List<Text> = ["role", "job title", "job", "position", "title"]

const time_headings: List<Text> = [
  "screen time", "duration", "length", "seconds", "on screen", "secs", "frames", "time",
]

const in_headings: List<Text> = ["in", "tc in", "start"]
const out_headings: List<Text> = ["out", "tc out", "end"]

const frames_endings = ["(f)", "(frames)"]
const seconds_endings = ["(s)", "(sec)", "(secs)", "(seconds)"]

fn is_heading(cell: Str) -> Bool {
  plain = plain_heading(cell)
  name_headings.has(plain)
    or role_headings.has(plain)
    or time_headings.has(plain)
    or heads_timecodes(cell)
}

fn heads_timecodes(cell: Str) -> Bool {
  plain = plain_heading(cell)
  in_headings.has(plain) or out_headings.has(plain)
}

fn Columns.named_by(header: [Text]) -> Columns? {
  claim if result is some(columns) { columns.count == header.size }
  claim if result is some(columns) { is_headed(header, columns.name, name_headings) }
  claim if result is some(columns) {
    is_headed(header, columns.start, in_headings) and is_headed(header, columns.end, out_headings)
  }

  // No column of timecodes is taken for a role or a screen time.
  claim if result is some(columns) {
    every index, heading in header {
      if in_headings.has(plain_heading(heading)) or out_headings.has(plain_heading(heading)) {
        index != columns.role and index != columns.time
      }
    }
  }

  // Outside three columns with the name first, a field has a column just if a heading says so.
  claim if result is some(columns) and not (header.size == 3 and columns.name == 0) {
    is_headed(header, columns.role, role_headings)
      and is_headed(header, columns.time, time_headings)
  }

  if header.any(cell => is_time(cell)) or not header.any(cell => is_heading(cell)) { return none }
  name = find_heading(header, name_headings)
  (role, time) = (find_heading(header, role_headings), find_time_heading(header))
  (start, end) = (find_heading(header, in_headings), find_heading(header, out_headings))
  named = Columns { name, role, time, start, end, count: header.size }
  if header.size != 3 or name != 0 { return named }

  // This is laid out like a list with no header, so a field takes the first column that's left.
  var spare = List<Int>()
  for index in reverse 0..header.size {
    if named.ignores(index) and not heads_timecodes(header[index]) { spare.push(index) }
  }

  Columns { ..named, role: role else spare.pop(), time: time else spare.pop() }
}

// The column has one of the known headings, or else there's no column, and no such heading.
spec fn is_headed(header: [Text], column: Int?, known: [Text]) -> Bool {
  match column {
    some(index) => 0 <= index < header.size and known.has(plain_heading(header[index]))
    none => every heading in header { not known.has(plain_heading(heading)) }
  }
}

fn plain_heading(heading: Str) -> Text {
  lowered = tidy(heading).lower_ascii()
  without_unit(lowered, frames_endings) else without_unit(lowered, seconds_endings) else lowered
}

fn says_frames(heading: Str) -> Bool {
  lowered = tidy(heading).lower_ascii()
  plain_heading(heading) == "frames" or frames_endings.any(ending => lowered.ends_with(ending))
}

fn find_heading(header: [Text], known: [Text]) -> Int? {
  headings = header.map(plain_heading)
  Int(try known.filter_map(heading => headings.find(heading)).first())
}

// "Time" with no unit may be when a caption appears, so even "Time (s)" comes before it.
fn find_time_heading(header: [Text]) -> Int? {
  best = try find_heading(header, time_headings)
  if plain_heading(header[best]) != "time" { return best }
  Int(header.find_where(cell => plain_heading(cell) == "time" and cell.has('(')) else return best)
}

fn Columns.guessed_from(cells: [Text]) -> Columns {
  if cells is [_, second] and is_time(second) {
    return Columns { name: 0, role: none, time: 1, count: 2 }
  }

  usual_columns
}

// Any cells too many are added to the time. That puts "4,5" back together, and makes most other
// stray separators a time that can't be read.
fn Columns.read(self, cells: [Text], separator: csv.Separator) -> Entry {
  var time = cell_at(cells, @time)
  extras = filled_from(cells, @count)
  if not extras.is_empty() { time = tidy(([time] + extras).join("{Char(separator)}")) }
  Entry {
    name: cell_at(cells, @name),
    role: cell_at(cells, @role),
    time,
    start: cell_at(cells, @start),
    end: cell_at(cells, @end),
  }
}

fn filled_from(cells: [Text], index: Int) -> List<Text> {
  cells[min(index, cells.size)..].filter(cell => not cell.is_blank())
}

fn is_time(cell: Str) -> Bool { Rate.fps_60.read_time(cell) is not none }

fn cell_at(cells: [Text], index: Int?) -> Text { tidy(cells.get(index else return "") else "") }
