// Generated sheets, and a plain model of README.md's rules for a header.
import ./entry { Entry }
import ./rate { Rate }
import ./roster { read_list }

pub type Field = person | role | time | start | end | unknown

// Each field's headings are in order, best first.
pub table Wording | text: Str        | field: Field {
  plain_name      | "Name"           | :person
  full_name       | "Full name"      | :person
  speaker         | "Speaker"        | :person
  role            | "Role"           | :role
  job_title       | "Job title"      | :role
  job             | "Job"            | :role
  position        | "Position"       | :role
  title           | "Title"          | :role
  screen_time     | "Screen time"    | :time
  duration        | "Duration"       | :time
  length          | "Length"         | :time
  seconds         | "Seconds"        | :time
  on_screen       | "On screen"      | :time
  secs            | "Secs"           | :time
  frames          | "Frames"         | :time
  time            | "Time"           | :time
  plain_in        | "In"             | :start
  tc_in           | "TC In"          | :start
  start           | "Start"          | :start
  plain_out       | "Out"            | :end
  tc_out          | "TC Out"         | :end
  end             | "End"            | :end
  number          | "#"              | :unknown
  time_in         | "Time in"        | :unknown
  minutes         | "Duration (min)" | :unknown
  file_name       | "File name"      | :unknown
  keyframes       | "Keyframes"      | :unknown
}

pub table Ending | text: Str {
  bare           | ""
  s              | "(s)"
  sec            | "(sec)"
  secs           | "(secs)"
  seconds        | "(seconds)"
  f              | "(f)"
  frames         | "(frames)"
}

pub data Column { wording: Wording, ending: Ending, is_spaced: Bool, is_upper_case: Bool }

pub fn Column.heading(self) -> Text {
  heading = "{@wording.text}{if @is_spaced and @ending != :bare { " " } else { "" }}{@ending.text}"
  if @is_upper_case { heading.upper_ascii() } else { heading }
}

pub type Few = List<Column> where it.size <= 3

// There's a heading for the name between `before` and `after`, so the first line is a header.
pub data Sheet { before: Few, after: Few, ending: Ending, has_tabs: Bool }

pub fn Sheet.columns(self) -> List<Column> {
  name = Column { wording: :full_name, ending: @ending, is_spaced: false, is_upper_case: false }
  @before + [name] + @after
}

// Each cell is a different number, which would pass for any field, and tells which column it's
// from.
pub fn number_in(column: Int) -> Int { column + 11 }

pub fn Sheet.text(self) -> Text { text_of(@columns(), @has_tabs) }

fn text_of(columns: [Column], has_tabs: Bool) -> Text {
  separator = if has_tabs { "\t" } else { "," }
  headings = columns.map(column => column.heading())
  cells = List.filled_by(headings.size, column => "{number_in(column)}")
  "{headings.join(separator)}\n{cells.join(separator)}"
}

fn best_for(field: Field, columns: [Column]) -> Int? {
  var ranked = List<(Int, Bool, Int)>()
  for index, column in columns {
    is_plain_time = column.wording == :time and column.ending == :bare
    if column.wording.field == field { ranked.push((Int(column.wording), is_plain_time, index)) }
  }

  (try ranked.min()).2
}

fn expect_own_columns(entry: Entry, columns: [Column]) {
  name = best_for(:person, columns)
  var role = best_for(:role, columns), time = best_for(:time, columns)
  if columns.size == 3 and name == 0 {
    open = [1, 2].filter(at => columns[at].wording.field is not (:start | :end))
    if role is none { role = open.first_where(at => at != time) }
    if time is none { time = open.first_where(at => at != role) }
  }

  (start, end) = (best_for(:start, columns), best_for(:end, columns))
  expect [entry.name, entry.role, entry.start, entry.end]
    == [name, role, start, end].map(it => it.map(at => "{number_in(at)}") else "")
  if time is some(at) {
    counts_frames = columns[at].wording == :frames or columns[at].ending is :f | :frames
    expect Rate.fps_25.read_time(entry.time) == number_in(at) * (if counts_frames { 1 } else { 25 })
  } else {
    expect entry.time == ""
  }
}

test "any header gives each field the column and the unit that the rules say" (sheet: Sheet) {
  entries = read_list(sheet.text()).entries
  expect entries.size == 1
  expect_own_columns(entries[0], sheet.columns())
}

test "so does one that may lack the name, or be under a title" (
  before: Few,
  after: Few,
  has_tabs: Bool,
) {
  columns = before + after
  known = columns.count(column => column.wording.field != :unknown)
  titles = each(0, 1, 2)
  if known == 0 or (known == 1 and titles > 0) { return }
  entries = read_list("Harbor stories\n".repeat(titles) + text_of(columns, has_tabs)).entries
  expect entries.size == titles + 1
  expect entries[..titles].all(entry => entry == Entry { name: "Harbor stories" })
  expect_own_columns(entries[titles], columns)
}

// A number, or something that could be taken for the rest of one.
table Cell | text: Str {
  empty    | ""
  digit    | "5"
  zero     | "0"
  unit     | "f"
  word     | "ok"
}

type Extras = List<Cell> where it.size <= 3

// The line's last cell under a heading is `last`, and `extras` come after that.
fn expect_no_stray_time(header: Str, separator: Str, last: Cell, extras: Extras) {
  columns = read_list(header).header?.columns else panic("it has a heading for the name")
  cells = List.filled_by(columns.count - 1, column => "{number_in(column)}") + ["{last.text}"]
  whole = "{header}\n{cells.join(separator)}"
  longer = ([whole] + extras.map(cell => "{cell.text}")).join(separator)
  filled = extras.count(cell => cell != :empty)
  may_be_decimals = separator == ","
    and columns.time == columns.count - 1
    and (columns.name == columns.count - 2 or columns.role == columns.count - 2)
    and last != :empty
    and filled == 1
    and extras[0] != :empty
  expect time_in(longer)
    == if filled == 0 {
      time_in(whole)
    } else if may_be_decimals {
      time_in("{whole}.{extras[0].text}")
    } else {
      none
    }
}

fn time_in(list: Str) -> Int? { Rate.fps_25.read_time(read_list(list).entries[0].time) }

test "nothing past a header's end reaches a screen time but its decimals" (
  last: Cell,
  extras: Extras,
) {
  separator = each(",", "\t")
  header = each(
    "Name,Role,Time",
    "Name,Role,Frames",
    "Name,Secs",
    "#,Name,Secs",
    "Name,Secs,Role",
    "Name,Role,#,Secs",
  )
  expect_no_stray_time(header.replace(",", separator), separator, last, extras)
}

// The ways that people and spreadsheets write a cell.
table Spelling   | written: Str          | meant: Str {
  plain          | "Cook"                | "Cook"
  empty          | ""                    | ""
  nickname       | `Al "Ace" Roy`        | `Al "Ace" Roy`
  nickname_first | `"Ace" Roy`           | `"Ace" Roy`
  inches         | `12" vinyl`           | `12" vinyl`
  comma          | `"Head, Sales"`       | "Head, Sales"
  after_space    | ` "Head, Sales"`      | "Head, Sales"
  two_lines      | "\"Head of\nSales\""  | "Head of Sales"
  doubled        | `"Author, ""Tides"""` | `Author, "Tides"`
}

test "each cell is read as it was meant, whatever the others are" (
  lines: List<(Spelling, Spelling)>,
) {
  separator = each("\t", ",", ";")
  var text = ["Name", "Role", "Secs"].join(separator)
  for (name, role) in lines {
    text.add("\n{name.written}{separator}{role.written}{separator}4")
  }

  expect read_list(text).entries.map(it => "{it.name}|{it.role}|{it.time}")
    == lines.map(((name, role)) => "{name.meant}|{role.meant}|4")
}

// The ways that a sheet writes a whole number.
table Style  | thousands: Str | point: Str {
  english    | ","            | "."
  german     | "."            | ","
  french     | " "            | ","
  bare_point | ""             | "."
  bare_comma | ""             | ","
}

type Thousands = Int where 0 <= it <= 14
type Units = Int where 0 <= it <= 999

test "a count of frames is read as the sheet meant it, or not at all" (
  thousands: Thousands,
  units: Units,
  style: Style,
) {
  rest = each(0, Int(units))
  zeros = each(0..=4)
  is_grouped = thousands > 0 and style.thousands != ""
  count = thousands * 1000 + rest
  digits = if is_grouped { "{thousands}{style.thousands}{rest.zero_pad(3)}" } else { "{count}" }
  cell = if zeros == 0 { digits } else { "{digits}{style.point}{"0".repeat(zeros)}" }
  is_clear = count > 0 and not is_grouped and zeros != 3
  for list in ["Name\tFrames\nAnn\t{cell}", "Name,Time (f)\nAnn,\"{cell}\""] {
    expect time_in(list) == if is_clear { count } else { none }
  }
}

// What could be taken for another separator, or for another list's header.
table Distraction | text: Str {
  nothing         | ""
  tab             | "\t"
  tabs            | "a\tb\tc\td\te"
  commas          | "a,b,c,d,e"
  semicolons      | "a;b;c;d;e"
  bars            | "a|b|c|d|e"
  tabbed_header   | "a\tName\tRole\tb"
  comma_header    | "a,Name,Role,b"
  tabbed_time     | "a\t4\tb"
}

// The lines down to a header, with `/` for the separator.
table Top        | text: Str                                    | titles: Int {
  plain          | "Name/Role/Secs"                             | 0
  quoted         | `"Name"/"Role"/"Secs"`                       | 0
  one_known      | "Name/What they do/How long"                 | 0
  marked         | "\u{feff}Name/What they do/How long"         | 0
  two_lines      | "\"Full\nname\"/What they do/How long"       | 0
  after_blanks   | "\n//\nName/What they do/How long"           | 0
  tab_in_heading | "Name/\"What\tthey do\"/How long"            | 0
  title          | "Harbor stories\nName/Role/Secs"             | 1
  wordy_title    | "Title| part one, or two; x\nName/Role/Secs" | 1
  tab_in_title   | "\"Episode\t4\"\nName/Role/Secs"             | 1
}

test "a header's separator splits every line below it, whatever those hold" (
  top: Top,
  roles: List<Distraction>,
  is_quoted: Bool,
  is_timed: Bool,
) {
  separator = each(",", ";", "\t")
  time = if is_timed { "4" } else { "" }
  var text = top.text.replace("/", separator)
  for role in roles {
    cell = if is_quoted or role.text.contains(separator) {
      "\"{role.text}\""
    } else {
      "{role.text}"
    }

    text.add("\nAnn{separator}{cell}{separator}{time}")
  }

  expect read_list(text).entries[top.titles..]
    == roles.map(it => Entry { name: "Ann", role: it.text.replace("\t", " ").trim(), time })
}

test "below a header of commas or semicolons, a tab anywhere is read as a space would be" (
  lines: List<(Spelling, Spelling)>,
  top: Top,
  at: u16,
) {
  separator = each(",", ";")
  header = top.text.replace("/", separator)
  below =
    lines.map(((name, role)) => "{name.written}{separator}{role.written}{separator}4").join("\n")
  before = below.first_bytes(at % (below.size + 1))
  after = below.strip_prefix(before) else panic("it begins so")
  readings = ["\t", " "].map(gap => entries_of("{header}\n{before}{gap}{after}"))
  expect readings[0] == readings[1]
}

fn entries_of(list: Str) -> List<Entry>? {
  roster = read_list(list) catch _ { return none }
  roster.entries
}
