// One line of the list, as the project keeps it.
import unicode
import ./template { Words }

// `time` is kept as it was written, so "4.5" stays 4.5 seconds if the frame rate changes. So are
// `start` and `end`, which are the In and the Out.
pub data Entry { name: Text, role: Text = "", time: Text = "", start: Text = "", end: Text = "" }

pub fn Entry.words(self) -> Words { Words { name: tidy(@name), role: tidy(@role) } }

pub fn Entry.has_timecodes(self) -> Bool {
  not (unicode.trim(@start).is_empty() and unicode.trim(@end).is_empty())
}

pub fn tidy(text: Str) -> Text { unicode.words(text).join(" ") }
