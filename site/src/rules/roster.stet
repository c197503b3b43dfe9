// Reads a pasted list of names, roles and screen times. No line is dropped for being wrong: it
// becomes a caption that's flagged, where it can be seen and mended.
import csv
import ./cells { is_blank, is_time, rejoin }
import ./columns { Columns }
import ./entry { Entry }
import ./header { Header }
import ./headings { is_heading }

// `header` is the one that the entries were read by.
pub data Roster { entries: List<Entry> = [], header: Header? = none }

pub fn read_list(pasted: Str) -> Roster fails csv.ParseError {
  separator = separator_of(pasted)
  var rows = csv.rows(csv.repair(pasted, separator, loose_quotes), separator)
  rows.retain(cells => not is_blank(cells))
  if rows.is_empty() { return Roster {} }
  at = likeliest_header(rows)
  header = Header.of(rows[at]) else return Roster { entries: read_by_position(rows, separator) }
  below = rows[at + 1..].map(cells => header.with_unit(header.read(cells, separator)))
  Roster { entries: read_by_position(rows[..at], separator) + below, header }
}

// Any cells too many are added to the time. That puts "4,5" back together, and makes most other
// stray separators a time that can't be read.
fn read_by_position(rows: [List<Text>], separator: csv.Separator) -> List<Entry> {
  rows.map(cells => {
    columns = Columns.guessed_from(cells)
    var entry = columns.read(cells)
    extras = columns.extras(cells)
    if not extras.is_empty() { entry.time = rejoin(entry.time, extras, separator) }
    entry
  })
}

// A sheet may have a title above its header. One known word is too little to go by there, since
// someone's role may be "Speaker".
fn likeliest_header(rows: [List<Text>]) -> Int {
  for index, cells in rows {
    if cells.any(cell => is_time(cell)) { break }
    if cells.count(cell => is_heading(cell)) >= 2 { return index }
  }

  0
}

// People leave a space before a quoted cell, and put a nickname in quotes. A spreadsheet may copy
// such quotes just as they are.
const loose_quotes = csv.Leniency { quotes: :allow_stray, trim_around_quotes: true }

fn separator_of(pasted: Str) -> csv.Separator {
  if header_separator(pasted) is some(separator) { return separator }

  // A header of one column has no separator, so no tab below it is one.
  if is_heading(pasted.trim().cut('\n').0) { return csv.guess_separator(pasted.replace("\t", " ")) }

  // A tab most often comes from a spreadsheet's columns, while a comma is often inside a role.
  if pasted.trim().has('\t') { '\t' } else { csv.guess_separator(pasted) }
}

// Of two that split a header equally well, the first is taken.
const separators: List<csv.Separator> = ['\t', ',', ';', '|']

// A row of the list, as one separator would split it.
data Split { separator: csv.Separator, cells: List<Text> }

fn Split.headings(self) -> Int { @cells.count(cell => is_heading(cell)) }

// A lone heading that comes after another separator may just be a word in someone's role.
fn Split.opens_with_heading(self) -> Bool {
  at = @cells.find_where(cell => is_heading(cell)) else return false
  not @cells[..at].any(cell => separators.any(separator => cell.trim().has(separator)))
}

// Goes down the list with every separator at once, until one of them finds a header.
fn header_separator(pasted: Str) -> csv.Separator? {
  readings = separators.filter(it => pasted.has(it)).map(it => readable_rows(pasted, it))
  var is_first = true, of_first_line: csv.Separator? = none, timed = List<csv.Separator>()
  for index in 0..(readings.map(rows => rows.size).max() else 0) {
    splits = readings.filter_map(rows => rows.get(index))
    if splits.any(split => is_blank(split.cells)) { continue }

    // Once a separator has given a header or a screen time, a line that it splits is a caption.
    parted = splits.filter(split => split.cells.size >= 2)
    if parted.any(it => it.separator == of_first_line or timed.has(it.separator)) { break }
    with_time = splits.filter(split => split.cells.any(cell => is_time(cell)))
    timed.extend(with_time.map(split => split.separator))
    if with_time.is_empty()
        and parted.min_by(it => (-it.headings(), -it.cells.size)) is some(best) {
      if best.headings() >= 2 { return best.separator }
      if is_first and best.opens_with_heading() { of_first_line = best.separator }
    }

    is_first = false
  }

  of_first_line
}

// The rows before the first that can't be read.
fn readable_rows(pasted: Str, separator: csv.Separator) -> List<Split> {
  repaired = csv.repair(pasted, separator, loose_quotes)
  var reader = csv.reader(repaired, separator), rows = List<Split>()
  while (reader.next() catch _ { false }) { rows.push(Split { separator, cells: reader.row }) }
  rows
}
