// How long a caption takes to read, and how long its words keep still.
import unicode
import ./layer { Content, Layer }
import ./rig {
  Motion, Pose, Rig, a_rest_is_stretched, holds_its_last_pose, keeps_its_pose, motions_fit,
}
import ./template { Template, Words }
import ./timing { Beat, Span, all_suit, enters_or_exits, is_at, is_in_middle, longest_part }

part proofs/reading

spec fn characters_shown(layers: [Layer], words: Words) -> Int {
  has_name = any layer in layers { layer.content == :name_text }
  has_role = any layer in layers { layer.content == :role_text }
  (if has_name { unicode.grapheme_count(words.name) } else { 0 })
    + (if has_role { unicode.grapheme_count(words.role) } else { 0 })
}

// `frames` last `frames * rate.seconds / rate.frames` seconds. That has to be at least one, and
// enough for every character.
pub spec fn is_time_to_read(template: Template, words: Words, frames: Int) -> Bool {
  rate = template.rate
  frames * rate.seconds >= rate.frames
    and frames * rate.seconds * template.reading_speed
      >= characters_shown(template.layers, words) * rate.frames
}

// Even the shortest name needs a second, for the eye to find it.
pub fn frames_to_read(template: Template, words: Words) -> Int {
  claim is_time_to_read(template, words, result)
    and not is_time_to_read(template, words, result - 1)

  characters = characters_in(template.layers, :name_text, words.name)
    + characters_in(template.layers, :role_text, words.role)
  rate = template.rate
  max(rate.nominal(), (characters * rate.frames).ceil_div(template.reading_speed * rate.seconds))
}

fn characters_in(layers: [Layer], content: Content, text: Str) -> Int {
  if layers.any(layer => layer.content == content) { unicode.grapheme_count(text) } else { 0 }
}

pub spec fn is_in_view(pose: Pose) -> Bool {
  pose.wipe >= 100.0 and pose.opacity >= 50.0 and pose.scale >= 50.0
}

// Some copy of this text is in view and at rest, unless the template doesn't show the text at all.
pub spec fn is_clear(layers: [Layer], motions: [Motion], content: Content, offset: Int) -> Bool {
  if not (0 <= offset <= longest_part and motions.size == layers.size) { return false }
  (every layer in layers { layer.content != content }) or any i, motion in motions {
    layers[i].content == content
      and is_in_view(motion.pose_at(offset))
      and motion.rests(offset, offset + 1)
  }
}

// Whether the words can be read at this frame of a part, as it was drawn.
pub spec fn is_read_at(
  layers: [Layer],
  beats: [Beat],
  motions: [List<Motion>],
  part: Int,
  offset: Int,
  needs_role: Bool,
) -> Bool {
  0 <= part < motions.size
    and not enters_or_exits(beats, part)
    and is_clear(layers, motions[part], :name_text, offset)
    and (not needs_role or is_clear(layers, motions[part], :role_text, offset))
}

// A run of frames in a middle part, during which the name can be read and every layer has the pose
// that's in `scene`. The frame just after a part's last stands for the pose that the part ends in.
pub data Still { part: Int, start: Int, end: Int, has_role: Bool, scene: List<Pose> }

pub spec fn Still.is_true_to(self, beats: [Beat], motions: [List<Motion>]) -> Bool {
  0 <= @part < min(beats.size, motions.size)
    and 0 <= @start < @end <= beats[@part].frames + 1
    and @scene.size == motions[@part].size
    and every offset in @start..@end {
      every i, pose in @scene { identical(pose, motions[@part][i].pose_at(offset)) }
    }
}

pub spec fn Still.covers(self, part: Int, offset: Int, needs_role: Bool) -> Bool {
  @part == part and @start <= offset < @end and (@has_role or not needs_role)
}

pub spec fn times_covered(stills: [Still], part: Int, offset: Int, needs_role: Bool) -> Int {
  stills.count(still => still.covers(part, offset, needs_role))
}

// Each frame that can be read is in just one of the stills, and no other frame is in any.
pub spec fn are_stills_of(
  stills: [Still],
  layers: [Layer],
  beats: [Beat],
  motions: [List<Motion>],
) -> Bool {
  opaque

  (every still in stills { still.is_true_to(beats, motions) }) and every part, beat in beats {
    every offset in 0..=beat.frames {
      every needs_role: Bool {
        times_covered(stills, part, offset, needs_role)
          == Int(is_read_at(layers, beats, motions, part, offset, needs_role))
      }
    }
  }
}

pub fn find_stills(layers: [Layer], beats: [Beat], motions: [List<Motion>]) -> List<Still> {
  proved require motions_fit(motions, layers.size, beats)
  claim are_stills_of(result, layers, beats, motions)

  var stills = List<Still>()
  for next in 0..beats.size {
    invariant every still in stills { still.is_true_to(beats, motions) }
    invariant every part, beat in beats {
      every offset in 0..=beat.frames {
        every needs_role: Bool {
          times_covered(stills, part, offset, needs_role)
            == Int(part < next and is_read_at(layers, beats, motions, part, offset, needs_role))
        }
      }
    }

    if is_in_middle(beats, next) { stills.append(stills_in(layers, beats, motions, next)) }
  }

  stills
}

fn stills_in(layers: [Layer], beats: [Beat], motions: [List<Motion>], part: Int) -> List<Still> {
  proved require motions_fit(motions, layers.size, beats)
  proved require 0 <= part < beats.size and not enters_or_exits(beats, part)
  claim every still in result { still.part == part and still.is_true_to(beats, motions) }
  claim every offset in 0..=beats[part].frames {
    every needs_role: Bool {
      times_covered(result, part, offset, needs_role)
        == Int(is_read_at(layers, beats, motions, part, offset, needs_role))
    }
  }

  var stills = List<Still>()
  for next in 0..beats[part].frames + 1 {
    invariant every offset in 0..=beats[part].frames {
      every needs_role: Bool {
        times_covered(stills, part, offset, needs_role)
          == Int(offset < next and is_read_at(layers, beats, motions, part, offset, needs_role))
      }
    }

    if not can_read(layers, motions[part], :name_text, next) { continue }
    has_role = can_read(layers, motions[part], :role_text, next)
    add_frame(edit stills, beats, motions, part, next, has_role)
  }

  stills
}

// If nothing has moved since the frame before, this one joins that one's run.
fn add_frame(
  edit stills: List<Still>,
  beats: [Beat],
  motions: [List<Motion>],
  part: Int,
  next: Int,
  has_role: Bool,
) {
  proved require 0 <= part < min(beats.size, motions.size) and 0 <= next <= beats[part].frames
  proved require every motion in motions[part] { motion.fits(beats[part].frames) }
  proved require every still in stills { still.part == part and still.is_true_to(beats, motions) }
  claim every still in stills { still.part == part and still.is_true_to(beats, motions) }
  claim every offset in 0..=beats[part].frames {
    every needs_role: Bool {
      times_covered(stills, part, offset, needs_role)
        == times_covered(old stills, part, offset, needs_role)
          + Int(offset == next and (has_role or not needs_role))
    }
  }

  if edit stills.last() is some(last) and last.end == next and last.has_role == has_role {
    if not motions[part].any(motion => motion.moves_between(next - 1, next)) {
      prove every motion in motions[part] {
        identical(motion.pose_at(next - 1), motion.pose_at(next))
      }

      last.end += 1
      return
    }
  }

  scene = motions[part].map(motion => motion.pose_at(next))
  stills.push(Still { part, start: next, end: next + 1, has_role, scene })
}

fn is_legible(pose: Pose) -> Bool {
  pose.wipe >= 100.0 and pose.opacity >= 50.0 and pose.scale >= 50.0
}

// One clear copy of a text is enough, so a faint shadow or a moving echo of it does no harm.
fn can_read(layers: [Layer], motions: [Motion], content: Content, offset: Int) -> Bool {
  proved require 0 <= offset <= longest_part and motions.size == layers.size
  claim result == is_clear(layers, motions, content, offset)

  var is_shown = false
  for index, layer in layers {
    if layer.content != content { continue }
    motion = motions[index]
    if is_legible(motion.pose_at(offset)) and not motion.moves_between(offset, offset + 1) {
      return true
    }

    is_shown = true
  }

  not is_shown
}

pub spec fn texts_rest(layers: [Layer], motions: [Motion], frames: Int) -> Bool {
  motions.size == layers.size
    and every i, layer in layers { layer.content == :box or motions[i].rests(0, frames) }
}

pub fn texts_move(layers: [Layer], motions: [Motion], frames: Int) -> Bool {
  proved require motions.size == layers.size
  claim result == not texts_rest(layers, motions, frames)

  for index, layer in layers {
    if layer.is_text() and motions[index].moves_between(0, frames) { return true }
  }

  false
}

// Like `is_clear`, but for a frame of a caption, and the text may be moving.
pub spec fn is_clear_in(
  layers: [Layer],
  motions: [Motion],
  content: Content,
  beat: Beat,
  span: Span,
  offset: Int,
) -> Bool {
  motions.size == layers.size
    and ((every layer in layers { layer.content != content }) or any i, motion in motions {
      layers[i].content == content and is_in_view(motion.pose_in(beat, span, offset))
    })
}

pub fn can_see(
  layers: [Layer],
  motions: [Motion],
  content: Content,
  beat: Beat,
  span: Span,
  offset: Int,
) -> Bool {
  proved require motions.size == layers.size
  claim result == is_clear_in(layers, motions, content, beat, span, offset)

  var is_shown = false
  for index, layer in layers {
    if layer.content != content { continue }
    if is_legible(motions[index].pose_in(beat, span, offset)) { return true }
    is_shown = true
  }

  not is_shown
}

// A caption with no role doesn't have to wait for the role's layer to settle.
pub fn Still.shows(self, words: Words) -> Bool { @has_role or words.role.is_empty() }

// The frame of a part, as it was drawn, that a frame of its span comes from. In a stretched part
// that's the last one to have been reached.
pub spec fn drawn_offset(beat: Beat, span: Span, offset: Int) -> Int {
  if not (0 <= offset < span.playing) { return beat.frames }
  if beat.pace == :cycle {
    offset % beat.frames
  } else {
    ((offset + 1) * beat.frames - 1) / span.playing
  }
}

// Whether all of a caption's words are in view and at rest, `offset` frames into a middle part.
pub spec fn is_still(rig: Rig, words: Words, spans: [Span], part: Int, offset: Int) -> Bool {
  if not (0 <= part < min(spans.size, rig.beats.size)) { return false }
  drawn = drawn_offset(rig.beats[part], spans[part], offset)
  is_read_at(rig.template.layers, rig.beats, rig.motions, part, drawn, not words.role.is_empty())
}

// Whether the frame after this one is in the same part, and the same cycle of it.
spec fn goes_on(beat: Beat, span: Span, offset: Int) -> Bool {
  offset + 1 < span.playing + span.held
    and not (beat.pace == :cycle and offset < span.playing and (offset + 1) % beat.frames == 0)
}

// In a frame that counts as still, the page's own scene has a copy of each text in view, and has
// that in the same pose a frame later. Another layer may yet cover it.
pub proof fn a_still_frame_can_be_read(
  rig: Rig,
  words: Words,
  spans: [Span],
  part: Int,
  offset: Int,
  frame: Int,
  content: Content,
) {
  spec layers = rig.template.layers

  require all_suit(spans, rig.beats)
    and is_at(spans, frame, part, offset)
    and frame < Int.max_value()
  require is_still(rig, words, spans, part, offset)
  require not words.text_for(content).is_empty()
    and any layer in layers { layer.content == content }

  claim if rig.scene(spans, frame) returns scene and rig.scene(spans, frame + 1) returns next {
    any i, layer in layers {
      layer.content == content
        and is_in_view(scene[i])
        and (not goes_on(rig.beats[part], spans[part], offset) or identical(next[i], scene[i]))
    }
  }

  drawn = drawn_offset(rig.beats[part], spans[part], offset)
  prove offset <= frame
  prove is_clear(layers, rig.motions[part], content, drawn)
  if rig.scene(spans, frame) returns scene and rig.scene(spans, frame + 1) returns next {
    prove every i, motion in rig.motions[part] {
      if motion.rests(drawn, drawn + 1) { identical(scene[i], motion.pose_at(drawn)) }
    } by {
      shows_the_drawn_pose(rig, spans, part, i, offset)
    }

    if goes_on(rig.beats[part], spans[part], offset) {
      prove is_at(spans, frame + 1, part, offset + 1)
      prove every i, motion in rig.motions[part] {
        if motion.rests(drawn, drawn + 1) { identical(next[i], motion.pose_at(drawn)) }
      } by {
        stays_for_the_next_frame(rig, spans, part, i, offset)
      }
    }
  }
}

// Counts the still frames one by one, in a caption's first `parts` parts.
pub spec fn still_in_parts(rig: Rig, words: Words, spans: [Span], parts: Int) -> Int {
  if not (0 < parts <= spans.size) { return 0 }
  span = spans[parts - 1]
  still_in_parts(rig, words, spans, parts - 1)
    + still_in_part(rig, words, spans, parts - 1, span.playing + span.held)
}

pub spec fn still_in_part(rig: Rig, words: Words, spans: [Span], part: Int, frames: Int) -> Int {
  if frames <= 0 { return 0 }
  still_in_part(rig, words, spans, part, frames - 1)
    + Int(is_still(rig, words, spans, part, frames - 1))
}

// How many frames of a caption have all of its words in view and at rest.
pub fn still_frames(rig: Rig, words: Words, spans: [Span]) -> Int {
  proved require all_suit(spans, rig.beats)
  claim result == still_in_parts(rig, words, spans, spans.size)

  spec needs_role = not words.role.is_empty()
  proof empty_cover(rig.stills[..0], needs_role, rig.beats, spans, spans.size)
  var frames = 0
  for at, still in rig.stills {
    invariant frames == cover(rig.stills[..at], needs_role, rig.beats, spans, spans.size)

    proof last_still(rig.stills[..at + 1], needs_role, rig.beats, spans, spans.size)
    if still.shows(words) {
      frames += still.frames_in(rig.beats[still.part], spans[still.part])
    }
  }

  proof all_is_covered_once(rig, words, spans, spans.size)
  frames
}

fn Still.frames_in(self, beat: Beat, span: Span) -> Int {
  frames_before(beat, span, @end) - frames_before(beat, span, @start)
}

// How many frames of a span come from before this frame of its part.
pub fn frames_before(beat: Beat, span: Span, drawn: Int) -> Int {
  claim result == exact_frames_before(beat, span, drawn)

  if drawn > beat.frames { span.frames() } else { drawn * span.playing / beat.frames }
}

pub spec fn exact_frames_before(beat: Beat, span: Span, drawn: Int) -> Int {
  if drawn > beat.frames { span.playing + span.held } else { drawn * span.playing / beat.frames }
}
