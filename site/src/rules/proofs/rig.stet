part of rig

proof fn the_original_starts_as_drawn(rig: Rig, spans: [Span], part: Int) {
  require spans.size == rig.beats.size and 0 <= part <= spans.size
  require every i, span in spans { span.playing == rig.beats[i].frames and span.held == 0 }
  claim first_frame(spans, part) == rig.template.parts[..part].sum(it => it.frames)

  if part > 0 { the_original_starts_as_drawn(rig, spans, part - 1) }
}

pub proof fn keeps_its_pose(motion: Motion, frames: Int, start: Int, end: Int) {
  require motion.fits(frames) and 0 <= start <= end <= Int.max_value() and motion.rests(start, end)
  claim identical(motion.pose_at(start), motion.pose_at(end))
}

pub proof fn a_rest_is_stretched(motion: Motion, beat: Beat, span: Span, drawn: Int, offset: Int) {
  require motion.fits(beat.frames) and beat.pace == :drift and span.suits(beat)
  require 0 <= drawn < beat.frames
    and 0 <= offset <= span.playing
    and motion.rests(drawn, drawn + 1)
  require drawn * span.playing / beat.frames <= offset <= (drawn + 1) * span.playing / beat.frames
  claim if motion.pose_in(beat, span, offset) returns pose {
    identical(pose, motion.pose_at(drawn))
  }

  prove every phrase in motion.phrases {
    if phrase.value_in(beat, span, offset) returns value {
      identical(value, phrase.value_at(drawn))
    }
  } by {
    a_pause_is_stretched(phrase, beat, span, drawn, offset)
  }
}

pub proof fn holds_its_last_pose(motion: Motion, beat: Beat, span: Span, offset: Int) {
  require motion.fits(beat.frames)
    and beat.pace == :cycle
    and span.playing <= offset <= Int.max_value()
  claim if motion.pose_in(beat, span, offset) returns pose {
    identical(pose, motion.pose_at(beat.frames))
  }
}
