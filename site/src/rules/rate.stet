// Frame rates, and screen times as people write them.

// `frames` pass in `seconds`, which makes the NTSC rates exact.
pub table Rate | label: Str | frames: Int | seconds: Int {
  ntsc_24      | "23.976"   | 24000       | 1001
  fps_24       | "24"       | 24          | 1
  fps_25       | "25"       | 25          | 1
  ntsc_30      | "29.97"    | 30000       | 1001
  fps_30       | "30"       | 30          | 1
  fps_50       | "50"       | 50          | 1
  ntsc_60      | "59.94"    | 60000       | 1001
  fps_60       | "60"       | 60          | 1
}

// Anything longer is taken for a mistake, such as a timecode where a length was meant.
pub const longest_minutes = 10

pub fn Rate.per_second(self) -> F64 { F64(@frames) / F64(@seconds) }

// The frames that a timecode counts to a second.
pub fn Rate.nominal(self) -> Int { @frames.ceil_div(@seconds) }

pub fn Rate.longest_caption(self) -> Int { longest_minutes * 60 * @nominal() }

// Such a screen time is allowed, but may be a slip, as "4:10" is for four seconds and ten frames.
pub fn Rate.is_over_a_minute(self, frames: Int?) -> Bool {
  minute = @read_time("60") else panic("a minute is a screen time")
  frames is some(count) and count > minute
}

// Two decimals tell every frame from the next, so this reads back as the same number of frames.
pub fn Rate.in_seconds(self, frames: Int) -> Text {
  "{(F64(frames) / @per_second()).to_fixed(2)} s"
}

// Reads "4.5", "4,5 s", "110f", "0:04.5" or the timecode "00:00:04:12", to the nearest frame.
pub fn Rate.read_time(self, written: Str) -> Int? {
  text = written.trim().lower_ascii()
  frames = try match without_unit(text, ["frames", "frame", "fr", "f"]) {
    some(count) => read_digits(count)
    none => @read_clock(without_unit(text, ["seconds", "second", "secs", "sec", "s"]) else text)
  }

  if 1 <= frames <= @longest_caption() { frames } else { none }
}

// Gives a bare number the unit of frames, after which it can only be read if it's whole. "1,000"
// could be one or a thousand, so it keeps its zeros, and can't be read either.
pub fn counted_in_frames(written: Str) -> Text {
  if written.is_empty() or not written.bytes.all(byte => byte is '0'..='9' | '.' | ',') {
    return written
  }

  pointed = written.replace(",", ".")
  (whole, fraction) = pointed.cut('.')
  decimals = fraction else ""
  is_whole = decimals.size != 3 and decimals.bytes.all(byte => byte == '0')
  if is_whole { "{whole}f" } else { "{written}f" }
}

pub fn without_unit(text: Str, units: [Str]) -> Text? {
  unit = try units.first_where(it => text.ends_with(it))
  (try text.strip_suffix(unit)).trim()
}

fn Rate.read_clock(self, text: Str) -> Int? {
  match text.split(':').list() {
    [seconds] => @frames_in("0", "0", seconds)
    [minutes, seconds] => @frames_in("0", minutes, seconds)
    [hours, minutes, seconds] => @frames_in(hours, minutes, seconds)
    [hours, minutes, seconds, frames] => {
      extra = try read_digits(frames)
      if extra >= @nominal() { return none }
      ((try read_minutes(hours, minutes)) * 60 + (try read_digits(seconds))) * @nominal() + extra
    }
    else => none
  }
}

fn Rate.frames_in(self, hours: Str, minutes: Str, seconds: Str) -> Int? {
  milliseconds = (try read_minutes(hours, minutes)) * 60_000 + (try read_milliseconds(seconds))
  (milliseconds * @frames + 500 * @seconds) / (1000 * @seconds)
}

fn read_minutes(hours: Str, minutes: Str) -> Int? {
  (try read_digits(hours)) * 60 + (try read_digits(minutes))
}

fn read_milliseconds(seconds: Str) -> Int? {
  pointed = seconds.replace(",", ".")
  (whole, fraction) = pointed.cut('.')
  decimals = fraction else return (try read_digits(whole)) * 1000
  if not decimals.bytes.all(byte => byte.is_digit()) { return none }
  (try read_digits("0{whole}")) * 1000 + (try read_digits("{decimals}000".first_bytes(3)))
}

// No screen time has a number this large, and refusing one keeps the sums above from overflowing.
fn read_digits(text: Str) -> Int? {
  number = try text.parse_digits(10)
  if number < 100_000 { Int(number) } else { none }
}
