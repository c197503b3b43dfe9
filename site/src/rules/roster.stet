// Reads a pasted list of names, roles and screen times. No line is dropped for being wrong: it
// becomes a caption that's flagged, where it can be seen and mended.
import csv
import ./cells { rejoin }
import ./columns { Columns }
import ./entry { Entry }
import ./grid { Grid }
import ./header { Header }

// `header` is the one that the entries were read by.
pub data Roster { entries: List<Entry> = [], header: Header? = none }

pub fn read_list(pasted: Str) -> Roster fails csv.ParseError {
  grid = Grid.read(pasted)
  (rows, separator) = (grid.rows[..], grid.separator)
  if rows.is_empty() { return Roster {} }
  at = grid.header_index()
  header = Header.of(rows[at]) else return Roster { entries: read_by_position(rows, separator) }
  below = rows[at + 1..].map(cells => header.with_unit(header.read(cells, separator)))
  Roster { entries: read_by_position(rows[..at], separator) + below, header }
}

// Any cells too many are added to the time. That puts "4,5" back together, and makes most other
// stray separators a time that can't be read.
fn read_by_position(rows: [List<Text>], separator: csv.Separator) -> List<Entry> {
  rows.map(cells => {
    columns = Columns.guessed_from(cells)
    var entry = columns.read(cells)
    extras = columns.extras(cells)
    if not extras.is_empty() { entry.time = rejoin(entry.time, extras, separator) }
    entry
  })
}
