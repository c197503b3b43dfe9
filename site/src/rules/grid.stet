// Splits a pasted list into rows of cells, and finds the row that's its header.
import csv
import ./cells { is_blank, is_time }
import ./headings { is_heading }

// A list, as one separator splits it. If there's an `error`, it has just the rows above that.
pub data Grid { separator: csv.Separator, rows: List<List<Text>>, error: csv.ParseError? }

// Tries each separator, and keeps the one that's between the headings. It leaves out blank rows.
pub fn Grid.read(pasted: Str) -> Grid fails csv.ParseError {
  var grids = separators.filter(it => pasted.has(it)).map(it => Grid.split(pasted, it))
  opening = opening_heading(grids)
  headed = find_header(grids, opening: opening) else opening
  separator = headed?.separator else guess_separator(pasted)
  var grid = match grids.find_where(it => it.separator == separator) {
    some(tried) => grids.remove(tried)
    none => Grid.split(pasted, separator)
  }

  if grid.error is some(error) { fail error }
  grid.rows.retain(cells => not is_blank(cells))
  grid
}

// The only row that can be the header. The search for the separator doesn't settle this, since it
// may have ended at a title with one known word, or in a guess.
pub fn Grid.header_index(self) -> Int { find_header([self])?.index else 0 }

// People leave a space before a quoted cell, and put a nickname in quotes. A spreadsheet may copy
// such quotes just as they are.
const loose_quotes = csv.Leniency { quotes: :allow_stray, trim_around_quotes: true }

// Of two that split a header equally well, the first is taken.
const separators: List<csv.Separator> = ['\t', ',', ';', '|']

fn Grid.split(pasted: Str, separator: csv.Separator) -> Grid {
  repaired = csv.repair(pasted, separator, loose_quotes)
  var reader = csv.reader(repaired, separator), rows = List<List<Text>>()
  while (reader.next() catch error { return Grid { separator, rows, error } }) {
    rows.push(reader.row)
  }

  Grid { separator, rows, error: none }
}

// This is for a list that has no separator between headings.
fn guess_separator(pasted: Str) -> csv.Separator {
  // A header of one column has no separator, so no tab below it is one.
  if is_heading(pasted.trim().cut('\n').0) { return csv.guess_separator(pasted.replace("\t", " ")) }

  // A tab most often comes from a spreadsheet's columns, while a comma is often inside a role.
  if pasted.trim().has('\t') { '\t' } else { csv.guess_separator(pasted) }
}

// The first line with two headings, unless the captions begin above it. It may be under a title,
// where one known word is too little to go by, since someone's role may be "Speaker".
fn find_header(grids: [Grid], opening: Split? = none) -> Split? {
  var timed = Set<csv.Separator>(), next = 0
  while timed.size < grids.size and Line.first_from(next, grids) is some(line) {
    // Once a separator has given a screen time or the opening heading, it splits only captions.
    if line.parted.any(split => timed.has(split.separator) or split.follows(opening)) { break }
    if line.as_header() is some(split) and split.headings >= 2 { return split }
    for separator in line.timed { timed.add(separator) }
    next = line.index + 1
  }

  none
}

// The very first line, if it opens with a heading. One that comes after another separator may just
// be a word in someone's role.
fn opening_heading(grids: [Grid]) -> Split? {
  split = try Line.first_from(0, grids)?.as_header()
  at = try split.cells.find_where(cell => is_heading(cell))
  is_late = split.cells[..at].any(cell => separators.any(separator => cell.trim().has(separator)))
  if is_late { none } else { split }
}

// One row of a grid, and how many of its cells are known headings.
data Split { separator: csv.Separator, index: Int, cells: List<Text>, headings: Int }

fn Split.follows(self, other: Split?) -> Bool {
  other is some(above) and above.separator == @separator and above.index < @index
}

// One row of several grids at once. `parted` has the splits that give it more than one cell, and
// `timed` has the separators that find a screen time in it.
data Line { index: Int, parted: List<Split>, timed: List<csv.Separator> }

// Returns none if any of the grids has this row as blank.
fn Line.at(index: Int, grids: [Grid]) -> Line? {
  var line = Line { index, parted: [], timed: [] }
  for grid in grids {
    cells = grid.rows.get(index) else continue
    separator = grid.separator
    if is_blank(cells) { return none }
    if cells.any(is_time) { line.timed.push(separator) }
    if cells.size >= 2 {
      line.parted.push(Split { separator, index, cells, headings: cells.count(is_heading) })
    }
  }

  line
}

// The first line that isn't blank, from `start` on.
fn Line.first_from(start: Int, grids: [Grid]) -> Line? {
  for index in start..(grids.map(grid => grid.rows.size).max() else 0) {
    if Line.at(index, grids) is some(line) { return line }
  }

  none
}

// The split that makes it most like a header, unless it may have a screen time.
fn Line.as_header(self) -> Split? {
  if @timed.is_empty() { @parted.min_by(it => (-it.headings, -it.cells.size)) } else { none }
}
