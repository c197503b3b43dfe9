// What it means for a caption not to overflow. Only claims use this, and overflow.stet is checked
// against it.
import ./geometry { Footprint, Outline, safe_area }
import ./layer { Content, Layer }
import ./reading {
  Still, drawn_offset, exact_frames_before, frames_before, is_clear, is_clear_in, is_in_view,
  is_still, texts_rest, shows_the_drawn_pose, times_covered, where_a_frame_comes_from,
}
import ./rig { Motion, Pose, Rig, keeps_its_pose }
import ./template { Words }
import ./timing { Beat, Span, all_suit, first_frame, is_at }

part proofs/containment

// The index of the layer that this one has to stay inside, or its own if there's none.
pub spec fn background_of(layers: [Layer], index: Int) -> Int {
  if not (0 <= index < layers.size) { return index }
  layers.find_where(other => layers[index].background == other.id) else index
}

// A text is judged, and so is anything that's tied to one, unless it has no width.
pub spec fn is_judged(layer: Layer, footprint: Footprint) -> Bool {
  footprint.width != 0
    and not (layer.content == :box and layer.fits == :nothing and layer.follows == :nothing)
}

// Whether such a layer is seen to leave the safe area or its background.
pub spec fn sticks_out(
  layers: [Layer],
  footprints: [Footprint],
  index: Int,
  pose: Pose,
  pose_behind: Pose,
) -> Bool {
  opaque

  if not (0 <= index < layers.size and footprints.size == layers.size) { return false }
  (layer, behind) = (layers[index], background_of(layers, index))
  if not is_judged(layer, footprints[index]) { return false }
  outline = Outline.of(layer, footprints[index], pose)
  background = Outline.of(layers[behind], footprints[behind], pose_behind)
  pose.opacity > 0.0
    and pose.wipe > 0.0
    and pose.scale > 0.0
    and (outline.bounds().overhang(safe_area) > 0
      or (behind != index and outline.overhang(background) > 0))
}

spec fn is_contained(layers: [Layer], footprints: [Footprint], scene: [Pose]) -> Bool {
  scene.size == layers.size and every index, pose in scene {
    not sticks_out(layers, footprints, index, pose, scene[background_of(layers, index)])
  }
}

// Nothing sticks out in any frame of the caption in which its words can be read.
pub spec fn is_contained_while_read(
  rig: Rig,
  footprints: [Footprint],
  words: Words,
  spans: [Span],
) -> Bool {
  opaque

  every part in 0..spans.size {
    every frame: Int {
      offset = frame - first_frame(spans, part)
      if is_at(spans, frame, part, offset)
          and is_still(rig, words, spans, part, offset)
          and rig.scene(spans, frame) returns scene {
        is_contained(rig.template.layers, footprints, scene)
      }
    }
  }
}

spec fn shows_clearly(layers: [Layer], scene: [Pose], content: Content) -> Bool {
  scene.size == layers.size
    and ((every layer in layers { layer.content != content })
      or any i, pose in scene { layers[i].content == content and is_in_view(pose) })
}

// Nothing sticks out in any frame of a stretchable or repeating part in which the words are clear,
// whether or not they're moving.
pub spec fn is_contained_while_clear(
  rig: Rig,
  footprints: [Footprint],
  words: Words,
  spans: [Span],
) -> Bool {
  opaque

  layers = rig.template.layers
  every part in 0..rig.template.parts.size {
    every frame: Int {
      if rig.template.parts[part].kind != :fixed
          and is_at(spans, frame, part, frame - first_frame(spans, part))
          and rig.scene(spans, frame) returns scene
          and shows_clearly(layers, scene, :name_text)
          and (words.role.is_empty() or shows_clearly(layers, scene, :role_text)) {
        is_contained(layers, footprints, scene)
      }
    }
  }
}

// This asks a little more than those two, since it also covers the still frames of each part that
// the caption plays as that was drawn, and the pose that each part ends in.
pub spec fn has_room(rig: Rig, footprints: [Footprint], words: Words, spans: [Span]) -> Bool {
  every index in 0..rig.template.layers.size { has_room_for(rig, footprints, words, spans, index) }
}

pub spec fn has_room_for(
  rig: Rig,
  footprints: [Footprint],
  words: Words,
  spans: [Span],
  index: Int,
) -> Bool {
  stays_in_while_still(rig, footprints, words, spans, index) and every part in 0..spans.size {
    stays_in_while_moving(rig, footprints, words, spans, part, index)
  }
}

pub spec fn stays_in_while_still(
  rig: Rig,
  footprints: [Footprint],
  words: Words,
  spans: [Span],
  index: Int,
) -> Bool {
  every still in rig.stills {
    if counts(rig, words, spans, still) { stays_in(rig, footprints, spans, still, index) }
  }
}

pub spec fn counts(rig: Rig, words: Words, spans: [Span], still: Still) -> Bool {
  0 <= still.part < min(spans.size, rig.beats.size)
    and (still.has_role or words.role.is_empty())
    and (spans[still.part].playing > 0 or still.end == rig.beats[still.part].frames + 1)
}

pub spec fn stays_in(
  rig: Rig,
  footprints: [Footprint],
  spans: [Span],
  still: Still,
  index: Int,
) -> Bool {
  layers = rig.template.layers
  if not (0 <= still.part < min(spans.size, rig.beats.size)
      and 0 <= index < layers.size
      and still.scene.size == layers.size) {
    return false
  }

  (beat, span) = (rig.beats[still.part], spans[still.part])
  not sticks_out(
    layers,
    footprints,
    index,
    still.scene[index],
    still.scene[background_of(layers, index)],
  )
    and (not is_stretched(rig, still, index)
      or stays_in_between(
        layers,
        footprints,
        index,
        rig.motions[still.part],
        beat,
        span,
        exact_frames_before(beat, span, still.start),
        exact_frames_before(beat, span, still.end),
      ))
}

// Whether stretching can give this layer or its background a pose that the still doesn't have.
spec fn is_stretched(rig: Rig, still: Still, index: Int) -> Bool {
  if not (0 <= still.part < rig.beats.size and 0 <= index < rig.template.layers.size) {
    return false
  }

  (motions, behind) = (rig.motions[still.part], background_of(rig.template.layers, index))
  rig.beats[still.part].pace == :drift
    and not (motions[index].rests(still.start, still.end)
      and motions[behind].rests(still.start, still.end))
}

pub spec fn stays_in_between(
  layers: [Layer],
  footprints: [Footprint],
  index: Int,
  motions: [Motion],
  beat: Beat,
  span: Span,
  start: Int,
  end: Int,
) -> Bool {
  0 <= index < layers.size and motions.size == layers.size and every offset: Int {
    if start <= offset < end
        and motions[index].pose_in(beat, span, offset) returns pose
        and motions[background_of(layers, index)].pose_in(beat, span, offset) returns pose_behind {
      not sticks_out(layers, footprints, index, pose, pose_behind)
    }
  }
}

pub spec fn stays_in_while_moving(
  rig: Rig,
  footprints: [Footprint],
  words: Words,
  spans: [Span],
  part: Int,
  index: Int,
) -> Bool {
  layers = rig.template.layers
  if not (0 <= part < min(spans.size, rig.beats.size) and 0 <= index < layers.size) { return false }
  (motions, beat, span) = (rig.motions[part], rig.beats[part], spans[part])
  beat.pace == :fixed or texts_rest(layers, motions, beat.frames) or every offset: Int {
    if 0 <= offset < span.playing
        and (beat.pace != :cycle or offset < beat.frames)
        and motions[index].pose_in(beat, span, offset) returns pose
        and motions[background_of(layers, index)].pose_in(beat, span, offset) returns pose_behind
        and is_clear_in(layers, motions, :name_text, beat, span, offset)
        and (words.role.is_empty()
          or is_clear_in(layers, motions, :role_text, beat, span, offset)) {
      not sticks_out(layers, footprints, index, pose, pose_behind)
    }
  }
}
