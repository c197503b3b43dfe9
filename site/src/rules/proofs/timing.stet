part of timing

// Adds up a run of parts that are all in the middle, or all outside it.
proof fn run_of_parts(beats: [Beat], from: Int, to: Int, is_outside: Bool) {
  require 0 <= from <= to <= beats.size
  require every i in from..to { enters_or_exits(beats, i) == is_outside }
  claim outer_frames(beats, to)
    == outer_frames(beats, from)
      + if is_outside { beats[from..to].sum(beat => beat.frames) } else { 0 }

  if from < to { run_of_parts(beats, from, to - 1, is_outside) }
}
