part of rig

proof fn the_original_starts_as_drawn(rig: Rig, spans: [Span], part: Int) {
  require spans.size == rig.beats.size and 0 <= part <= spans.size
  require every i, span in spans { span.playing == rig.beats[i].frames and span.held == 0 }
  claim first_frame(spans, part) == rig.template.parts[..part].sum(it => it.frames)

  if part > 0 { the_original_starts_as_drawn(rig, spans, part - 1) }
}

pub proof fn keeps_its_pose(motion: Motion, frames: Int, start: Int, end: Int) {
  require motion.fits(frames) and 0 <= start <= end <= Int.max_value() and motion.rests(start, end)
  claim identical(motion.pose_at(start), motion.pose_at(end))

  prove every phrase in motion.phrases {
    identical(phrase.value_at(start), phrase.value_at(end))
  } by {
    no_move_no_change(phrase, frames, start, end)
  }
}
