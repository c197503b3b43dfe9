// How long a caption takes to read, and how long its words keep still.
import unicode
import ./layer { Content, Layer }
import ./rig { Motion, Pose, Rig }
import ./template { Template, Words }
import ./timing { Beat, Span, is_in_middle }

spec fn characters_shown(layers: [Layer], words: Words) -> Int {
  has_name = any layer in layers { layer.content == :name_text }
  has_role = any layer in layers { layer.content == :role_text }
  (if has_name { unicode.grapheme_count(words.name) } else { 0 })
    + (if has_role { unicode.grapheme_count(words.role) } else { 0 })
}

// `frames` last `frames * rate.seconds / rate.frames` seconds. That has to be at least one, and
// enough for every character.
pub spec fn is_time_to_read(template: Template, words: Words, frames: Int) -> Bool {
  rate = template.rate
  frames * rate.seconds >= rate.frames
    and frames * rate.seconds * template.reading_speed
      >= characters_shown(template.layers, words) * rate.frames
}

// Even the shortest name needs a second, for the eye to find it.
pub fn frames_to_read(template: Template, words: Words) -> Int {
  claim is_time_to_read(template, words, result)
    and not is_time_to_read(template, words, result - 1)

  characters = characters_in(template.layers, :name_text, words.name)
    + characters_in(template.layers, :role_text, words.role)
  rate = template.rate
  max(rate.nominal(), (characters * rate.frames).ceil_div(template.reading_speed * rate.seconds))
}

fn characters_in(layers: [Layer], content: Content, text: Str) -> Int {
  if layers.any(layer => layer.content == content) { unicode.grapheme_count(text) } else { 0 }
}

pub fn is_legible(pose: Pose) -> Bool {
  pose.wipe >= 100.0 and pose.opacity >= 50.0 and pose.scale >= 50.0
}

// A run of frames in a middle part, during which the name can be read and every layer has the pose
// that's in `scene`. One that starts at the very end of its part is the pose that the part ends in.
pub data Still { part: Int, start: Int, end: Int, has_role: Bool, scene: List<Pose> }

pub fn find_stills(layers: [Layer], beats: [Beat], motions: [List<Motion>]) -> List<Still> {
  var stills = List<Still>()
  for part, beat in beats {
    if not is_in_middle(beats, part) { continue }
    for offset in 0..=beat.frames {
      if not can_read(layers, motions[part], :name_text, offset) { continue }
      add_frame(edit stills, Still {
        part,
        start: offset,
        end: min(offset + 1, beat.frames),
        has_role: can_read(layers, motions[part], :role_text, offset),
        scene: motions[part].map(motion => motion.pose_at(offset)),
      })
    }
  }

  stills
}

// A frame that looks just like the one before it joins that one's run.
fn add_frame(edit stills: List<Still>, take next: Still) {
  if next.start < next.end and edit stills.last() is some(last) {
    if last == (Still { ..next, start: last.start, end: next.start }) {
      last.end = next.end
      return
    }
  }

  stills.push(next)
}

// One clear copy of a text is enough, so a faint shadow or a moving echo of it does no harm.
fn can_read(layers: [Layer], motions: [Motion], content: Content, offset: Int) -> Bool {
  var is_shown = false
  for index, layer in layers {
    if layer.content != content { continue }
    motion = motions[index]
    if is_legible(motion.pose_at(offset)) and not motion.moves_between(offset, offset + 1) {
      return true
    }

    is_shown = true
  }

  not is_shown
}

// A caption with no role doesn't have to wait for the role's layer to settle.
pub fn Still.shows(self, words: Words) -> Bool { @has_role or words.role.is_empty() }

// How many frames of a caption have all of its words in view and at rest.
pub fn still_frames(rig: Rig, words: Words, spans: [Span]) -> Int {
  rig.stills.sum(still => if still.shows(words) {
    still.frames_in(rig.beats[still.part], spans[still.part])
  } else {
    0
  })
}

fn Still.frames_in(self, beat: Beat, span: Span) -> Int {
  if @start == beat.frames { return span.held }
  @end * span.playing / beat.frames - @start * span.playing / beat.frames
}
