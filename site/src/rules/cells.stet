// What's in a row of a pasted list.
import ./entry { tidy }
import ./rate { Rate }

pub fn cell_at(cells: [Text], index: Int?) -> Text { tidy(cells.get(index else return "") else "") }

pub fn filled_from(cells: [Text], index: Int) -> List<Text> {
  cells[min(index, cells.size)..].filter(cell => not cell.is_blank())
}

pub fn is_blank(cells: [Text]) -> Bool { cells.all(cell => tidy(cell).is_empty()) }

pub fn is_time(cell: Str) -> Bool { Rate.fps_60.read_time(cell) is not none }
