part of rig

proof fn the_original_starts_as_drawn(rig: Rig, spans: [Span], part: Int) {
  require spans.size == rig.beats.size and 0 <= part <= spans.size
  require every i, span in spans { span.playing == rig.beats[i].frames and span.held == 0 }
  claim first_frame(spans, part) == rig.template.parts[..part].sum(it => it.frames)

  if part > 0 { the_original_starts_as_drawn(rig, spans, part - 1) }
}
