// Makes a caption from a template and one line of the list, and decides whether it's fit to show.
import ./containment {
  every_clear_frame_has_room, every_frame_has_room, has_room, is_contained_while_clear,
  is_contained_while_read,
}
import ./cue { Placement }
import ./geometry { Footprint, Measured, footprints_of }
import ./overflow { Overflow, find_overflow }
import ./reading { frames_to_read, is_time_to_read, still_frames, still_in_parts }
import ./rig { Rig }
import ./template { Words }
import ./timing {
  Span, all_suit, entrance_and_exit, first_frame, is_too_long, lay_out, longest, shortest,
}

pub type TimeFlag = no_time | too_short | cannot_stretch | not_still_enough

// `frames` is the screen time that was asked for, or none if that couldn't be read. A caption that
// can't be that long has the `spans` of the nearest length that it can be, so that it can still be
// looked at.
pub data Schedule { frames: Int?, spans: List<Span>, still: Int, to_read: Int, flag: TimeFlag? }

pub fn Schedule.played_frames(self) -> Int {
  claim result == first_frame(@spans, @spans.size)

  @spans.sum(span => span.frames())
}

// The fewest frames that hold the entrance, the reading time and the exit, with nothing sped up.
pub fn least_frames(rig: Rig, words: Words) -> Int {
  spec unsqueezed = rig.beats.sum(beat => if beat.pace is :hold | :cycle { 0 } else { beat.frames })
  spec to_be_read = entrance_and_exit(rig.beats) + frames_to_read(rig.template, words)
  claim result >= unsqueezed
    and result >= to_be_read
    and (result == unsqueezed or result == to_be_read)

  max(shortest(rig.beats), entrance_and_exit(rig.beats) + frames_to_read(rig.template, words))
}

fn Schedule.of(rig: Rig, words: Words, frames: Int?) -> Schedule {
  spans = nearest_spans(rig, frames else rig.template.frames())
  still = still_frames(rig, words, spans)
  to_read = frames_to_read(rig.template, words)
  flag: TimeFlag? = match frames {
    none => :no_time
    some(asked) if asked > spans.sum(span => span.frames()) => :cannot_stretch
    some(asked) if asked < least_frames(rig, words) => :too_short
    some(_) if still < to_read => :not_still_enough
    some(_) => none
  }

  Schedule { frames, spans, still, to_read, flag }
}

fn nearest_spans(rig: Rig, frames: Int) -> List<Span> {
  if lay_out(rig.beats, frames) is some(spans) { return spans }
  nearest = if frames < shortest(rig.beats) { shortest(rig.beats) } else { longest(rig.beats) }
  lay_out(rig.beats, nearest) else panic("a template plays at its shortest and its longest")
}

// The first caption in the list that another shares frames of the edit with, and how many.
pub data Overlap { number: Int, name: Text, frames: Int }

// Only `Caption.new` can make one, so its claims hold for every caption that's shown or exported.
pub type Caption {
  pub readonly number: Int,
  pub readonly words: Words,
  pub readonly footprints: List<Footprint>,
  pub readonly schedule: Schedule,
  pub readonly overflow: Overflow?,
  pub readonly placement: Placement,
  pub readonly overlap: Overlap?,
}

pub fn Caption.is_ready(self) -> Bool {
  @schedule.flag is none
    and @overflow is none
    and not @words.name.is_empty()
    and @placement.fault is none
    and @overlap is none
}

pub fn Caption.new(
  number: Int,
  rig: Rig,
  measured: Measured,
  frames: Int?,
  placement: Placement = Placement {},
  overlap: Overlap? = none,
) -> Caption {
  // Fixed parts last exactly as long as they were drawn, even in a caption that's flagged.
  claim result.schedule.spans.size == rig.template.parts.size
  claim every i, part in rig.template.parts {
    if part.kind == :fixed { result.schedule.spans[i] == Span { playing: part.frames } }
  }

  // Repeating parts play whole cycles, and hold only what's too short for one more.
  claim every i, part in rig.template.parts {
    if part.kind == :repeat {
      result.schedule.spans[i].playing % part.frames == 0
        and 0 <= result.schedule.spans[i].held < part.frames
    }
  }

  // No part is stretched past its limit, even in a caption that's flagged. One that has a move and
  // was drawn longer than its limit isn't stretched at all.
  claim every i, part in rig.template.parts {
    if part.kind == :stretch and part.longest is some(limit) {
      span = result.schedule.spans[i]
      span.playing + span.held <= limit
        or (rig.beats[i].pace == :drift and span == Span { playing: part.frames })
    }
  }

  // So what's proved of a rig's scenes and keyframes holds for every caption.
  claim all_suit(result.schedule.spans, rig.beats)

  // A caption that's too short for its entrance, reading time and exit is flagged.
  claim if frames is some(asked)
      and asked < entrance_and_exit(rig.beats) + frames_to_read(rig.template, measured.words) {
    not result.is_ready()
  }

  // One that's ready fills its slot in the edit to the frame, and keeps still for long enough.
  claim if result.is_ready() {
    frames == result.schedule.played_frames()
      and still_frames(rig, measured.words, result.schedule.spans)
        >= frames_to_read(rig.template, measured.words)
  }

  // Counted one by one, its still frames are enough for each character that it shows.
  claim if result.is_ready() {
    is_time_to_read(
      rig.template,
      measured.words,
      still_in_parts(rig, measured.words, result.schedule.spans, rig.beats.size),
    )
  }

  // A caption that has time for everything isn't flagged for its timing, if its parts can fill it.
  claim if frames is some(asked)
      and not is_too_long(rig.beats, asked)
      and asked >= least_frames(rig, measured.words)
      and result.schedule.still >= result.schedule.to_read {
    result.schedule.flag is none
  }

  // It can't stretch just if it's longer than its fixed parts and its limits can fill.
  claim (result.schedule.flag == :cannot_stretch)
    == (frames is some(asked) and is_too_long(rig.beats, asked))

  // Limits never leave a caption unfilled while a flexible part is free to take the rest.
  claim if any part in rig.template.parts {
    part.kind == :repeat or (part.kind == :stretch and part.longest is none)
  } {
    result.schedule.flag != :cannot_stretch
  }

  // The figures that the page gives are this caption's own.
  claim result.number == number
    and result.schedule.frames == frames
    and result.placement == placement
    and result.overlap == overlap
  claim result.schedule.to_read == frames_to_read(rig.template, measured.words)
  claim result.schedule.still
    == still_in_parts(rig, measured.words, result.schedule.spans, rig.beats.size)

  // A stretchable part that moves is never squeezed, however little time there is.
  claim every i, beat in rig.beats {
    if beat.pace == :drift { result.schedule.spans[i].playing >= beat.frames }
  }

  // One that overflows is held back, so nothing sticks out while a ready one is being read.
  claim result.words == measured.words
    and result.footprints == footprints_of(rig.template, measured)
  claim (result.overflow is none)
    == has_room(rig, result.footprints, measured.words, result.schedule.spans)
  claim if result.is_ready() {
    result.overflow is none
      and is_contained_while_read(rig, result.footprints, measured.words, result.schedule.spans)
  }

  // Nor while its words are clear in a stretchable or repeating part, moving or not.
  claim if result.is_ready() {
    is_contained_while_clear(rig, result.footprints, measured.words, result.schedule.spans)
  }

  // It's held back for its timing, overflow, no name, a bad timecode or an overlap, and nothing
  // else.
  claim result.is_ready()
    == (result.schedule.flag is none
      and result.overflow is none
      and measured.words.name != ""
      and placement.fault is none
      and overlap is none)

  footprints = footprints_of(rig.template, measured)
  schedule = Schedule.of(rig, measured.words, frames)
  proof every_frame_has_room(rig, footprints, measured.words, schedule.spans)
  proof every_clear_frame_has_room(rig, footprints, measured.words, schedule.spans)
  Caption {
    number,
    words: measured.words,
    footprints,
    schedule,
    overflow: find_overflow(rig, footprints, measured.words, schedule.spans),
    placement,
    overlap,
  }
}

// The nearest longer screen time that would clear a caption's time flag, if any would.
pub fn Caption.time_needed(self, rig: Rig) -> Int? {
  if @schedule.flag is none or not rig.stills.any(still => still.shows(@words)) { return none }
  first = max(@schedule.frames else 0, least_frames(rig, @words))
  for frames in first..=rig.template.rate.longest_caption() {
    spans = try lay_out(rig.beats, frames)
    if still_frames(rig, @words, spans) >= @schedule.to_read { return frames }
  }

  none
}
