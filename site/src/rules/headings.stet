// The words that are known to head a column.
import ./entry { tidy }
import ./rate { without_unit }

pub const name_headings: List<Text> = ["name", "full name", "speaker"]
pub const role_headings: List<Text> = ["role", "job title", "job", "position", "title"]

pub const time_headings: List<Text> = [
  "screen time", "duration", "length", "seconds", "on screen", "secs", "frames", "time",
]

pub const in_headings: List<Text> = ["in", "tc in", "start"]
pub const out_headings: List<Text> = ["out", "tc out", "end"]

const frames_endings = ["(f)", "(frames)"]
const seconds_endings = ["(s)", "(sec)", "(secs)", "(seconds)"]

pub fn is_heading(cell: Str) -> Bool {
  plain = plain_heading(cell)
  name_headings.has(plain)
    or role_headings.has(plain)
    or time_headings.has(plain)
    or in_headings.has(plain)
    or out_headings.has(plain)
}

pub fn heads_timecodes(cell: Str) -> Bool {
  plain = plain_heading(cell)
  in_headings.has(plain) or out_headings.has(plain)
}

pub fn plain_heading(heading: Str) -> Text {
  lowered = tidy(heading).lower_ascii()
  without_unit(lowered, frames_endings) else without_unit(lowered, seconds_endings) else lowered
}

pub fn says_frames(heading: Str) -> Bool {
  lowered = tidy(heading).lower_ascii()
  plain_heading(heading) == "frames" or frames_endings.any(ending => lowered.ends_with(ending))
}

pub fn find_heading(header: [Text], known: [Text]) -> Int? {
  headings = header.map(plain_heading)
  Int(try known.filter_map(heading => headings.find(heading)).first())
}

// "Time" with no unit may be when a caption appears, so even "Time (s)" comes before it.
pub fn find_time_heading(header: [Text]) -> Int? {
  best = try find_heading(header, time_headings)
  if plain_heading(header[best]) != "time" { return best }
  Int(header.find_where(cell => plain_heading(cell) == "time" and cell.has('(')) else return best)
}
