// How long a line of the list is on screen, and where in the edit.
import unicode
import ./entry { Entry }
import ./template { Template }
import ./timecode { Counting, Timecode }

// Some frames of the edit. `end` is the first one after them.
pub data Slot { start: Int, end: Int }

pub fn Slot.frames(self) -> Int { @end - @start }

pub table Mark | label: Str {
  start        | "In"
  end          | "Out"
}

pub type Fault =
  | unreadable(Mark)
  | has_semicolon(Mark)
  | no_such_frame(Mark)
  | reaches_a_day(Mark)
  | no_in
  | not_after_in
  | disagrees(between: Int, asked: Int)

// `sets_time` says that the screen time is left to the Out.
pub data Placement { slot: Slot? = none, fault: Fault? = none, sets_time: Bool = false }

// `frames` is the screen time, or none if there's none that can be used.
pub data Cue { frames: Int?, placement: Placement }

pub fn Cue.of(entry: Entry, template: Template) -> Cue {
  // A place is just as long as the screen time, and is within the day.
  claim if result.placement.slot is some(slot) {
    0 <= slot.start < slot.end < template.counting().day()
      and (result.frames is none or result.frames == slot.end - slot.start)
      and result.placement.fault is none
  }

  // It starts at the written In, and ends at the Out if that's written.
  claim if result.placement.slot is some(slot) {
    names(entry.start, slot.start, template.counting())
      and (is_unwritten(entry.end) or names(entry.end, slot.end, template.counting()))
  }

  // Timecodes are never just ignored: without a place, the caption is flagged.
  claim if not (is_unwritten(entry.start) and is_unwritten(entry.end)) {
    result.placement.slot is not none or result.placement.fault is not none or result.frames is none
  }

  asked = template.rate.read_time(entry.time)
  sets_time = is_unwritten(entry.time) and not is_unwritten(entry.end)
  found = find_slot(entry, asked, template.counting()) catch fault {
    return Cue { frames: asked, placement: Placement { fault, sets_time } }
  }

  placement = Placement { slot: found, sets_time }
  if sets_time and found is some(slot) and slot.frames() <= template.rate.longest_caption() {
    return Cue { frames: slot.frames(), placement }
  }

  Cue { frames: asked, placement }
}

pub spec fn names(written: Str, frame: Int, counting: Counting) -> Bool {
  Timecode.read(unicode.trim(written)) is some(code) and counting.frame_at(code) == frame
}

fn find_slot(entry: Entry, asked: Int?, counting: Counting) -> Slot? fails Fault {
  written_start = read_mark(entry.start, :start, counting)
  written_end = read_mark(entry.end, :end, counting)
  if written_start is none and written_end is not none { fail Fault.no_in }
  start = try written_start
  end = written_end else (start + (try asked))
  if end <= start { fail Fault.not_after_in }
  if end >= counting.day() { fail Fault.reaches_a_day(:end) }
  if asked is some(frames) and frames != end - start {
    fail Fault.disagrees(between: end - start, asked: frames)
  }

  Slot { start, end }
}

// Returns none if nothing is written.
fn read_mark(written: Str, mark: Mark, counting: Counting) -> Int? fails Fault {
  if is_unwritten(written) { return none }
  code = Timecode.read(unicode.trim(written)) else fail Fault.unreadable(mark)
  if written.has(';') and not counting.is_drop_frame() { fail Fault.has_semicolon(mark) }
  if code.hours >= 24 { fail Fault.reaches_a_day(mark) }
  frame = counting.frame_at(code) else fail Fault.no_such_frame(mark)
  frame
}

fn is_unwritten(text: Str) -> Bool { unicode.trim(text).is_empty() }

// The screen time and the Out say the same thing, so each replaces the other. Emptying one doesn't,
// since that's how it's left to the other.
pub fn with_time(take entry: Entry, time: Str) -> Entry {
  if not is_unwritten(time) { entry.end = "" }
  Entry { ..entry, time }
}

pub fn with_out(take entry: Entry, end: Str) -> Entry {
  if not is_unwritten(end) { entry.time = "" }
  Entry { ..entry, end }
}
