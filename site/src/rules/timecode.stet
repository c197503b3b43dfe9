// Timecodes, which name the frames of an edit.
import ./rate { Rate }

pub data Timecode { hours: Int, minutes: Int, seconds: Int, frames: Int }

// Reads HH:MM:SS:FF or HH:MM:SS;FF, whether or not any frame has that name.
pub fn Timecode.read(text: Str) -> Timecode? {
  if text.size != 11 or text[2] != ':' or text[5] != ':' or text[8] is not (':' | ';') {
    return none
  }

  Timecode {
    hours: try two_digits(text, 0),
    minutes: try two_digits(text, 3),
    seconds: try two_digits(text, 6),
    frames: try two_digits(text, 9),
  }
}

fn two_digits(text: Str, at: Int) -> Int? {
  Int(try text[at].to_digit(10)) * 10 + Int(try text[at + 1].to_digit(10))
}

// A timecode counts `per_second` frames to a second. Drop-frame keeps up with the clock by leaving
// out the first `skipped` numbers of each minute, except every tenth.
pub table Counting | per_second: Int | skipped: Int {
  non_drop_24      | 24              | 0
  non_drop_25      | 25              | 0
  non_drop_30      | 30              | 0
  drop_30          | 30              | 2
  non_drop_50      | 50              | 0
  non_drop_60      | 60              | 0
  drop_60          | 60              | 4
}

pub table counting_for(rate: Rate, wants_drop_frame: Bool) -> Counting {
  :ntsc_30            | true => :drop_30
  :ntsc_60            | true => :drop_60
  :ntsc_24 or :fps_24 | _    => :non_drop_24
  :fps_25             | _    => :non_drop_25
  :ntsc_30 or :fps_30 | _    => :non_drop_30
  :fps_50             | _    => :non_drop_50
  :ntsc_60 or :fps_60 | _    => :non_drop_60
}

pub fn Counting.is_drop_frame(self) -> Bool { @skipped > 0 }

fn Counting.ten_minutes(self) -> Int { 600 * @per_second - 9 * @skipped }

pub fn Counting.day(self) -> Int { 24 * 6 * @ten_minutes() }

// Frames count from 00:00:00:00. Returns none if no frame has this timecode.
pub fn Counting.frame_at(self, code: Timecode) -> Int? {
  claim if result is some(frame) { 0 <= frame < @day() }

  if not (0 <= code.hours < 24 and 0 <= code.minutes < 60 and 0 <= code.seconds < 60) {
    return none
  }

  first = if code.seconds == 0 and code.minutes % 10 != 0 { @skipped } else { 0 }
  if not (first <= code.frames < @per_second) { return none }
  minutes = code.hours * 60 + code.minutes
  (minutes * 60 + code.seconds) * @per_second + code.frames - (minutes - minutes / 10) * @skipped
}

pub fn Counting.timecode_of(self, frame: Int) -> Timecode {
  require 0 <= frame < @day()
  claim @frame_at(result) == frame

  short_minutes = frame / @ten_minutes() * 9
    + max(0, frame % @ten_minutes() - @skipped) / (60 * @per_second - @skipped)
  count = frame + short_minutes * @skipped
  seconds = count / @per_second
  Timecode {
    hours: seconds / 3600,
    minutes: seconds / 60 % 60,
    seconds: seconds % 60,
    frames: count % @per_second,
  }
}

pub fn Counting.write(self, frame: Int) -> Text {
  code = @timecode_of(frame)
  clock = [code.hours, code.minutes, code.seconds].map(number => number.zero_pad(2)).join(":")
  "{clock}{if @is_drop_frame() { ";" } else { ":" }}{code.frames.zero_pad(2)}"
}
