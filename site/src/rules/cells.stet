// What's in a row of a pasted list.
import csv
import ./entry { tidy }
import ./rate { Rate }

pub fn cell_at(cells: [Text], index: Int?) -> Text { tidy(cells.get(index else return "") else "") }

pub fn is_blank(cells: [Text]) -> Bool { cells.all(cell => tidy(cell).is_empty()) }

pub fn is_time(cell: Str) -> Bool { Rate.fps_60.read_time(cell) is not none }

// A cell as it was written, if a separator inside it has split off these `extras`.
pub fn rejoin(cell: Text, extras: [Text], separator: csv.Separator) -> Text {
  tidy(([cell] + extras).join("{Char(separator)}"))
}
