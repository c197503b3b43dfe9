// `still_frames` adds up each still's frames, and its claim looks at each frame. They agree because
// both count the pairs of a still and a frame that it covers.
part of reading

pub proof fn where_a_frame_comes_from(beat: Beat, span: Span, offset: Int, drawn: Int) {
  require span.suits(beat) and 0 <= offset and 0 <= drawn
  claim 0 <= drawn_offset(beat, span, offset) <= beat.frames
  claim (drawn_offset(beat, span, offset) == beat.frames) == (offset >= span.playing)
  claim if beat.pace != :cycle and offset < span.playing {
    (drawn_offset(beat, span, offset) < drawn) == (offset < drawn * span.playing / beat.frames)
  }
}

// How many of a span's first `frames` frames come from before frame `drawn` of its part.
spec fn count_before(beat: Beat, span: Span, drawn: Int, frames: Int) -> Int {
  if frames <= 0 { return 0 }
  count_before(beat, span, drawn, frames - 1) + Int(drawn_offset(beat, span, frames - 1) < drawn)
}

proof fn count_stretched(beat: Beat, span: Span, drawn: Int, frames: Int) {
  require span.suits(beat) and beat.pace != :cycle and 0 <= drawn and 0 <= frames <= span.playing
  claim count_before(beat, span, drawn, frames) == min(frames, drawn * span.playing / beat.frames)

  if frames > 0 { count_stretched(beat, span, drawn, frames - 1) }
}

proof fn count_cycles(beat: Beat, span: Span, drawn: Int, cycles: Int, rest: Int) {
  require beat.pace == :cycle and 0 <= drawn and 0 <= cycles and 0 <= rest <= beat.frames
  require cycles * beat.frames + rest <= span.playing
  decreases cycles * beat.frames + cycles + rest
  claim count_before(beat, span, drawn, cycles * beat.frames + rest)
    == cycles * min(drawn, beat.frames) + min(drawn, rest)

  if rest > 0 {
    count_cycles(beat, span, drawn, cycles, rest - 1)
  } else if cycles > 0 {
    count_cycles(beat, span, drawn, cycles - 1, beat.frames)
  }
}

proof fn count_held(beat: Beat, span: Span, drawn: Int, held: Int) {
  require span.playing >= 0 and held >= 0
  claim count_before(beat, span, drawn, span.playing + held)
    == count_before(beat, span, drawn, span.playing) + if drawn > beat.frames { held } else { 0 }

  if held > 0 { count_held(beat, span, drawn, held - 1) }
}

proof fn count_whole_span(beat: Beat, span: Span, drawn: Int) {
  require span.suits(beat) and 0 <= drawn
  claim count_before(beat, span, drawn, span.playing + span.held)
    == exact_frames_before(beat, span, drawn)

  count_held(beat, span, drawn, span.held)
  if beat.pace == :cycle {
    cycles = span.playing / beat.frames
    count_cycles(beat, span, drawn, cycles, 0)
  } else {
    count_stretched(beat, span, drawn, span.playing)
  }
}

// Adds up the stills that cover each of a part's first `frames` frames.
spec fn cover_of_part(
  stills: [Still],
  needs_role: Bool,
  part: Int,
  beat: Beat,
  span: Span,
  frames: Int,
) -> Int {
  if frames <= 0 { return 0 }
  cover_of_part(stills, needs_role, part, beat, span, frames - 1)
    + times_covered(stills, part, drawn_offset(beat, span, frames - 1), needs_role)
}

proof fn last_still_in_part(
  stills: [Still],
  needs_role: Bool,
  part: Int,
  beat: Beat,
  span: Span,
  frames: Int,
) {
  require stills.size > 0

  spec last = stills[stills.size - 1]

  require last.start <= last.end

  claim cover_of_part(stills, needs_role, part, beat, span, frames)
    == cover_of_part(stills[..stills.size - 1], needs_role, part, beat, span, frames)
      + if last.part == part and (last.has_role or not needs_role) {
        count_before(beat, span, last.end, frames) - count_before(beat, span, last.start, frames)
      } else {
        0
      }

  if frames > 0 {
    last_still_in_part(stills, needs_role, part, beat, span, frames - 1)
  }
}

// The same, for every frame of the first `parts` parts.
spec fn cover(stills: [Still], needs_role: Bool, beats: [Beat], spans: [Span], parts: Int) -> Int {
  if not (0 < parts <= min(beats.size, spans.size)) { return 0 }
  span = spans[parts - 1]
  cover(stills, needs_role, beats, spans, parts - 1)
    + cover_of_part(stills, needs_role, parts - 1, beats[parts - 1], span, span.playing + span.held)
}

proof fn empty_cover(stills: [Still], needs_role: Bool, beats: [Beat], spans: [Span], parts: Int) {
  require stills.is_empty() and 0 <= parts <= beats.size and spans.size == beats.size
  claim cover(stills, needs_role, beats, spans, parts) == 0

  if parts > 0 { empty_cover(stills, needs_role, beats, spans, parts - 1) }
}

proof fn last_still(stills: [Still], needs_role: Bool, beats: [Beat], spans: [Span], parts: Int) {
  require stills.size > 0 and all_suit(spans, beats) and 0 <= parts <= beats.size

  spec last = stills[stills.size - 1]

  require 0 <= last.part < beats.size and 0 <= last.start <= last.end

  claim cover(stills, needs_role, beats, spans, parts)
    == cover(stills[..stills.size - 1], needs_role, beats, spans, parts)
      + if last.part < parts and (last.has_role or not needs_role) {
        exact_frames_before(beats[last.part], spans[last.part], last.end)
          - exact_frames_before(beats[last.part], spans[last.part], last.start)
      } else {
        0
      }

  if parts > 0 {
    (beat, span) = (beats[parts - 1], spans[parts - 1])
    last_still(stills, needs_role, beats, spans, parts - 1)
    last_still_in_part(stills, needs_role, parts - 1, beat, span, span.playing + span.held)

    // A still has the frames from before its end, less those from before its start.
    count_whole_span(beat, span, last.end)
    count_whole_span(beat, span, last.start)
  }
}

proof fn part_is_covered_once(rig: Rig, words: Words, spans: [Span], part: Int, frames: Int) {
  require all_suit(spans, rig.beats) and 0 <= part < spans.size and frames >= 0
  claim cover_of_part(
    rig.stills,
    not words.role.is_empty(),
    part,
    rig.beats[part],
    spans[part],
    frames,
  ) == still_in_part(rig, words, spans, part, frames)

  if frames > 0 {
    part_is_covered_once(rig, words, spans, part, frames - 1)
    where_a_frame_comes_from(rig.beats[part], spans[part], frames - 1, 0)
  }
}

proof fn all_is_covered_once(rig: Rig, words: Words, spans: [Span], parts: Int) {
  require all_suit(spans, rig.beats) and 0 <= parts <= spans.size
  claim cover(rig.stills, not words.role.is_empty(), rig.beats, spans, parts)
    == still_in_parts(rig, words, spans, parts)

  if parts > 0 {
    all_is_covered_once(rig, words, spans, parts - 1)
    part_is_covered_once(
      rig,
      words,
      spans,
      parts - 1,
      spans[parts - 1].playing + spans[parts - 1].held,
    )
  }
}

// A caption shows a pose that was drawn, except in the middle of a stretched move.
pub proof fn shows_the_drawn_pose(rig: Rig, spans: [Span], part: Int, index: Int, offset: Int) {
  require all_suit(spans, rig.beats)
    and 0 <= part < spans.size
    and 0 <= index < rig.template.layers.size
  require 0 <= offset < spans[part].playing + spans[part].held and offset <= Int.max_value()

  spec (beat, span, motion) = (rig.beats[part], spans[part], rig.motions[part][index])
  spec drawn = drawn_offset(beat, span, offset)

  require beat.pace != :drift or motion.rests(drawn, drawn + 1)

  claim 0 <= drawn <= beat.frames
  claim if motion.pose_in(beat, span, offset) returns pose {
    identical(pose, motion.pose_at(drawn))
  }

  match beat.pace {
    :fixed => {}
    :hold => keeps_its_pose(motion, beat.frames, min(drawn, offset), max(drawn, offset))
    :drift => a_rest_is_stretched(motion, beat, span, drawn, offset)
    :cycle => if offset >= span.playing { holds_its_last_pose(motion, beat, span, offset) }
  }
}

// A layer that's at rest has the same pose in the next frame, unless a new part or cycle begins.
proof fn stays_for_the_next_frame(rig: Rig, spans: [Span], part: Int, index: Int, offset: Int) {
  require all_suit(spans, rig.beats)
    and 0 <= part < spans.size
    and 0 <= index < rig.template.layers.size

  spec (beat, span, motion) = (rig.beats[part], spans[part], rig.motions[part][index])
  spec drawn = drawn_offset(beat, span, offset)

  require 0 <= offset < Int.max_value()
    and goes_on(beat, span, offset)
    and motion.rests(drawn, drawn + 1)

  claim 0 <= drawn <= beat.frames
  claim if motion.pose_in(beat, span, offset + 1) returns pose {
    identical(pose, motion.pose_at(drawn))
  }

  next = drawn_offset(beat, span, offset + 1)
  if beat.pace == :drift {
    a_rest_is_stretched(motion, beat, span, drawn, offset + 1)
  } else {
    shows_the_drawn_pose(rig, spans, part, index, offset + 1)
    keeps_its_pose(motion, beat.frames, min(drawn, next), max(drawn, next))
  }
}
