part of containment

// A layer that's at rest for a whole part has one pose in all of that part's stills.
pub proof fn one_pose_throughout(rig: Rig, part: Int, index: Int) {
  require 0 <= part < rig.beats.size and 0 <= index < rig.template.layers.size
  require rig.motions[part][index].rests(0, rig.beats[part].frames)
  claim every still in rig.stills {
    if still.part == part {
      identical(still.scene[index], rig.motions[part][index].pose_at(0))
        and rig.motions[part][index].rests(still.start, still.end)
    }
  } by {
    keeps_its_pose(rig.motions[part][index], rig.beats[part].frames, 0, still.start)
  }
}

proof fn a_layer_stays_in(
  rig: Rig,
  footprints: [Footprint],
  spans: [Span],
  still: Still,
  offset: Int,
  index: Int,
) {
  require all_suit(spans, rig.beats) and still.is_true_to(rig.beats, rig.motions)
  require 0 <= index < rig.template.layers.size and stays_in(rig, footprints, spans, still, index)

  spec (beat, span, motions) = (rig.beats[still.part], spans[still.part], rig.motions[still.part])
  spec behind = background_of(rig.template.layers, index)
  spec drawn = drawn_offset(beat, span, offset)

  require 0 <= offset < span.playing + span.held
    and offset <= Int.max_value()
    and still.start <= drawn < still.end

  claim if motions[index].pose_in(beat, span, offset) returns pose
      and motions[behind].pose_in(beat, span, offset) returns pose_behind {
    not sticks_out(rig.template.layers, footprints, index, pose, pose_behind)
  }

  if is_stretched(rig, still, index) {
    where_a_frame_comes_from(beat, span, offset, still.start)
    where_a_frame_comes_from(beat, span, offset, still.end)
  } else {
    shows_the_drawn_pose(rig, spans, still.part, index, offset)
    shows_the_drawn_pose(rig, spans, still.part, behind, offset)
  }
}

proof fn a_frame_has_room(
  rig: Rig,
  footprints: [Footprint],
  words: Words,
  spans: [Span],
  part: Int,
  frame: Int,
) {
  spec offset = frame - first_frame(spans, part)

  require all_suit(spans, rig.beats) and has_room(rig, footprints, words, spans)
  require is_at(spans, frame, part, offset)
    and is_still(rig, words, spans, part, offset)
    and frame <= Int.max_value()

  claim if rig.scene(spans, frame) returns scene {
    is_contained(rig.template.layers, footprints, scene)
  }

  drawn = drawn_offset(rig.beats[part], spans[part], offset)
  needs_role = not words.role.is_empty()
  where_a_frame_comes_from(rig.beats[part], spans[part], offset, 0)
  prove offset <= frame
  prove times_covered(rig.stills, part, drawn, needs_role) == 1

  // So there's a still that stands for this frame, and `has_room` has judged it.
  prove any still in rig.stills { still.covers(part, drawn, needs_role) }
  if rig.stills.first_where(it => it.covers(part, drawn, needs_role)) is some(still)
      and rig.scene(spans, frame) returns scene {
    prove scene.size == rig.template.layers.size
    prove every index, pose in scene {
      not sticks_out(
        rig.template.layers,
        footprints,
        index,
        pose,
        scene[background_of(rig.template.layers, index)],
      )
    } by {
      a_layer_stays_in(rig, footprints, spans, still, offset, index)
    }
  }
}

pub proof fn every_frame_has_room(rig: Rig, footprints: [Footprint], words: Words, spans: [Span]) {
  require all_suit(spans, rig.beats)
  claim if has_room(rig, footprints, words, spans) {
    is_contained_while_read(rig, footprints, words, spans)
  }

  if has_room(rig, footprints, words, spans) {
    prove every part in 0..spans.size {
      every frame: Int {
        offset = frame - first_frame(spans, part)
        if is_at(spans, frame, part, offset)
            and is_still(rig, words, spans, part, offset)
            and rig.scene(spans, frame) returns scene {
          is_contained(rig.template.layers, footprints, scene)
        }
      }
    } by {
      a_frame_has_room(rig, footprints, words, spans, part, frame)
    }
  }
}

// Words that are clear, in a part or a frame where no text moves, are still.
proof fn clear_and_at_rest(
  rig: Rig,
  spans: [Span],
  part: Int,
  offset: Int,
  scene: [Pose],
  content: Content,
) {
  require all_suit(spans, rig.beats) and 0 <= part < spans.size and content != :box
  require 0 <= offset < spans[part].playing + spans[part].held and offset <= Int.max_value()

  spec (layers, motions) = (rig.template.layers, rig.motions[part])
  spec (beat, span) = (rig.beats[part], spans[part])

  require offset >= span.playing or texts_rest(layers, motions, beat.frames)
  require shows_clearly(layers, scene, content)
  require every i, pose in scene {
    motions[i].pose_in(beat, span, offset) returns _
      and identical(pose, motions[i].pose_in(beat, span, offset))
  }

  claim is_clear(layers, motions, content, drawn_offset(beat, span, offset))

  drawn = drawn_offset(beat, span, offset)
  prove every i, layer in layers {
    if layer.content == content {
      motions[i].rests(drawn, drawn + 1) and identical(scene[i], motions[i].pose_at(drawn))
    }
  } by {
    shows_the_drawn_pose(rig, spans, part, i, offset)
  }
}

proof fn a_clear_frame_has_room(
  rig: Rig,
  footprints: [Footprint],
  words: Words,
  spans: [Span],
  part: Int,
  frame: Int,
) {
  spec offset = frame - first_frame(spans, part)
  spec layers = rig.template.layers

  require all_suit(spans, rig.beats) and has_room(rig, footprints, words, spans)
  require is_at(spans, frame, part, offset)
    and rig.beats[part].pace != :fixed
    and frame <= Int.max_value()

  claim if rig.scene(spans, frame) returns scene
      and shows_clearly(layers, scene, :name_text)
      and (words.role.is_empty() or shows_clearly(layers, scene, :role_text)) {
    is_contained(layers, footprints, scene)
  }

  (motions, beat, span) = (rig.motions[part], rig.beats[part], spans[part])
  prove offset <= frame
  if rig.scene(spans, frame) returns scene
      and shows_clearly(layers, scene, :name_text)
      and (words.role.is_empty() or shows_clearly(layers, scene, :role_text)) {
    if offset >= span.playing or texts_rest(layers, motions, beat.frames) {
      clear_and_at_rest(rig, spans, part, offset, scene, :name_text)
      if not words.role.is_empty() {
        clear_and_at_rest(rig, spans, part, offset, scene, :role_text)
      }

      a_frame_has_room(rig, footprints, words, spans, part, frame)
    } else {
      // This frame was judged, or the one like it in the first cycle.
      judged = if beat.pace == :cycle { offset % beat.frames } else { offset }
      prove every i, pose in scene {
        motions[i].pose_in(beat, span, judged) returns _
          and identical(pose, motions[i].pose_in(beat, span, judged))
      }

      prove is_clear_in(layers, motions, :name_text, beat, span, judged)
      prove words.role.is_empty() or is_clear_in(layers, motions, :role_text, beat, span, judged)
      prove every index, pose in scene {
        not sticks_out(layers, footprints, index, pose, scene[background_of(layers, index)])
      } by {
        prove stays_in_while_moving(rig, footprints, words, spans, part, index)
      }
    }
  }
}

pub proof fn every_clear_frame_has_room(
  rig: Rig,
  footprints: [Footprint],
  words: Words,
  spans: [Span],
) {
  require all_suit(spans, rig.beats)
  claim if has_room(rig, footprints, words, spans) {
    is_contained_while_clear(rig, footprints, words, spans)
  }

  layers = rig.template.layers
  if has_room(rig, footprints, words, spans) {
    prove every part in 0..rig.template.parts.size {
      every frame: Int {
        if rig.template.parts[part].kind != :fixed
            and is_at(spans, frame, part, frame - first_frame(spans, part))
            and rig.scene(spans, frame) returns scene
            and shows_clearly(layers, scene, :name_text)
            and (words.role.is_empty() or shows_clearly(layers, scene, :role_text)) {
          is_contained(layers, footprints, scene)
        }
      }
    } by {
      a_clear_frame_has_room(rig, footprints, words, spans, part, frame)
    }
  }
}
