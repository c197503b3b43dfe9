// A template that's been cut into phrases, ready to play at any length.
import ./layer { Property }
import ./phrase { Phrase, a_pause_is_stretched }
import ./reading { Still, are_stills_of, find_stills }
import ./template { Kind, Part, Template }
import ./timing { Beat, Limit, Pace, Span, all_suit, first_frame, is_at, is_held }

part proofs/rig

// One layer's properties at one frame.
pub data Pose { x: F64, y: F64, wipe: F64, scale: F64, rotation: F64, opacity: F64 }

fn Pose.of(value_of: fn(Property) -> F64) -> Pose {
  Pose {
    x: value_of(:x),
    y: value_of(:y),
    wipe: value_of(:wipe),
    scale: value_of(:scale),
    rotation: value_of(:rotation),
    opacity: value_of(:opacity),
  }
}

spec fn Pose.value(self, property: Property) -> F64 {
  match property {
    :x => @x
    :y => @y
    :wipe => @wipe
    :scale => @scale
    :rotation => @rotation
    :opacity => @opacity
  }
}

pub fn Pose.is_visible(self) -> Bool { @opacity > 0.0 and @wipe > 0.0 and @scale > 0.0 }

fn Pose.looks_like(self, other: Pose) -> Bool {
  if not @is_visible() and not other.is_visible() { return true }
  turns = (other.rotation - @rotation) / 360.0
  turns == turns.round() and self == Pose { ..other, rotation: @rotation }
}

// What one layer does during one part. It has a phrase for each property.
pub type Motion { phrases: List<Phrase> }
  claim @phrases.size == Property.all.size

pub spec fn Motion.fits(self, frames: Int) -> Bool {
  every phrase in @phrases { phrase.fits(frames) }
}

pub fn Motion.phrase(self, property: Property) -> read Phrase { @phrases[Int(property)] }

pub fn Motion.pose_at(self, offset: Int) -> Pose {
  claim never panics

  Pose.of(property => property.limit(@phrase(property).value_at(offset)))
}

// The pose in a caption, `offset` frames into the span that this part was given.
pub fn Motion.pose_in(self, beat: Beat, span: Span, offset: Int) -> Pose {
  // These are the values that `retime` claims its keyframes give.
  claim every property: Property {
    identical(
      result.value(property),
      property.limit(@phrase(property).value_in(beat, span, offset)),
    )
  }

  claim if beat.pace is :fixed | :hold { identical(result, @pose_at(offset)) }
  claim if beat.pace == :cycle and offset < span.playing {
    identical(result, @pose_at(offset % beat.frames))
  }

  Pose.of(property => property.limit(@phrase(property).value_in(beat, span, offset)))
}

// No move is under way between these two frames.
pub spec fn Motion.rests(self, start: Int, end: Int) -> Bool {
  every phrase in @phrases {
    every move in phrase.moves { move.end <= start or end <= move.start }
  }
}

pub fn Motion.moves_between(self, start: Int, end: Int) -> Bool {
  claim result == not @rests(start, end)

  @phrases.any(phrase => phrase.moves.any(move => move.start < end and start < move.end))
}

fn Motion.has_moves(self) -> Bool { @phrases.any(phrase => not phrase.moves.is_empty()) }

table pace_of(kind: Kind, has_moves: Bool) -> Pace {
  :fixed   | _     => :fixed
  :stretch | false => :hold
  :stretch | true  => :drift
  :repeat  | _     => :cycle
}

// A limit can't speed a move up, so a part that has one always keeps the length it was drawn with.
fn limit_of(part: Part, pace: Pace) -> Limit? {
  match pace {
    :hold => part.longest
    :drift => max(try part.longest, part.frames)
    :fixed | :cycle => none
  }
}

pub spec fn motions_fit(motions: [List<Motion>], layer_count: Int, beats: [Beat]) -> Bool {
  motions.size == beats.size and every i, beat in beats {
    motions[i].size == layer_count and every motion in motions[i] { motion.fits(beat.frames) }
  }
}

// `motions` has a list for each part, with an item for each layer.
pub type Rig {
  pub readonly template: Template,
  pub readonly beats: List<Beat>,
  pub readonly motions: List<List<Motion>>,
  pub readonly stills: List<Still>,
}
  // The timing rules see each part just as the designer marked it.
  claim @beats.size == @template.parts.size and @motions.size == @beats.size
  claim every i, part in @template.parts {
    @beats[i].frames == part.frames
      and (@beats[i].pace == :fixed) == (part.kind == :fixed)
      and (@beats[i].pace == :cycle) == (part.kind == :repeat)
  }
  // A stretchable part has the designer's limit, unless that would speed it up. No other has one.
  claim every i, part in @template.parts {
    if part.kind == :stretch and part.longest is some(limit) {
      @beats[i].longest
        == if @beats[i].pace == :drift and limit < part.frames { Int(part.frames) } else { limit }
    } else {
      @beats[i].longest is none
    }
  }
  // Only a part in which nothing moves may be squeezed.
  claim every i, beat in @beats {
    if beat.pace == :hold { not @motions[i].any(motion => motion.has_moves()) }
  }
  // And any stretchable part in which nothing moves may be.
  claim every i, beat in @beats {
    if beat.pace == :drift {
      any motion in @motions[i] {
        any phrase in motion.phrases { phrase.moves.size > 0 }
      }
    }
  }
  // No move crosses from one part into the next.
  claim motions_fit(@motions, @template.layers.size, @beats)
  // A caption is judged by its own template's still frames, and never by another's.
  claim are_stills_of(@stills, @template.layers, @beats, @motions)

pub fn Rig.new(template: Template) -> Rig {
  motions = List.filled_by(template.parts.size, index => motions_in(template, index))
  beats = List.filled_by(template.parts.size, index => {
    part = template.parts[index]
    pace = pace_of(part.kind, motions[index].any(it => it.has_moves()))
    Beat { pace, frames: part.frames, longest: limit_of(part, pace) }
  })

  Rig { template, beats, motions, stills: find_stills(template.layers, beats, motions) }
}

fn motions_in(template: Template, index: Int) -> List<Motion> {
  proved require 0 <= index < template.parts.size
  claim result.size == template.layers.size
  claim every motion in result { motion.fits(template.parts[index].frames) }

  template.layers.map(layer => Motion {
    phrases: Property.all.map(property => template.phrase(layer, property, index)),
  })
}

// The spans of the original, in which every part plays once at its own length.
pub fn Rig.as_drawn(self) -> List<Span> { @beats.map(beat => Span { playing: beat.frames }) }

// Returns the index of the span that a frame is in, and how far into it that is. A frame past the
// end is at the very end.
pub fn locate(spans: [Span], frame: Int) -> (Int, Int) {
  claim if every span in spans { span.playing + span.held >= 0 } {
    every part in 0..spans.size {
      offset = frame - first_frame(spans, part)
      if is_at(spans, frame, part, offset) { result.0 == part and result.1 == offset }
    }
  }

  var offset = frame
  for index, span in spans {
    if offset < span.frames() { return (index, offset) }
    offset -= span.frames()
  }

  (spans.size - 1, spans[spans.size - 1].frames())
}

// Every layer's pose at a frame of a caption.
pub fn Rig.scene(self, spans: [Span], frame: Int) -> List<Pose> {
  claim every part in 0..spans.size {
    every offset: Int {
      if all_suit(spans, @beats) and is_at(spans, frame, part, offset) {
        result.size == @motions[part].size and every i, pose in result {
          identical(pose, @motions[part][i].pose_in(@beats[part], spans[part], offset))
        }
      }
    }
  }

  (index, offset) = locate(spans, frame)
  @motions[index].map(motion => motion.pose_in(@beats[index], spans[index], offset))
}

// Whether a frame of a caption is in a fixed part or a whole cycle, and as far into it as the
// original is at frame `drawn`.
pub spec fn Rig.replays(self, spans: [Span], part: Int, frame: Int, drawn: Int) -> Bool {
  offset = frame - first_frame(spans, part)
  all_suit(spans, @beats)
    and is_at(spans, frame, part, offset)
    and @template.parts[part].kind != :stretch
    and offset < spans[part].playing
    and drawn
      == @template.parts[..part].sum(it => it.frames) + offset % @template.parts[part].frames
}

// Such a frame shows every layer just as the original does.
pub proof fn the_original_is_shown(rig: Rig, spans: [Span], part: Int, frame: Int, drawn: Int) {
  require rig.replays(spans, part, frame, drawn)
  claim if rig.scene(spans, frame) returns shown
      and rig.as_drawn() returns original
      and rig.scene(original, drawn) returns wanted {
    identical(shown, wanted)
  }

  if rig.scene(spans, frame) returns shown
      and rig.as_drawn() returns original
      and rig.scene(original, drawn) returns wanted {
    the_original_starts_as_drawn(rig, original, part)
    prove shown.size == rig.motions[part].size and wanted.size == shown.size
  }
}

// And it's that frame of the original that's put beside it.
pub proof fn the_original_keeps_step(rig: Rig, spans: [Span], part: Int, frame: Int, drawn: Int) {
  require rig.replays(spans, part, frame, drawn)
  claim if rig.source_frame(spans, frame) returns source { source == drawn }
}

// Any two frames of what's left after a part's whole cycles show every layer in the same pose.
pub proof fn held_frames_look_alike(rig: Rig, spans: [Span], part: Int, one: Int, other: Int) {
  require all_suit(spans, rig.beats) and is_held(spans, one, part) and is_held(spans, other, part)
  claim if rig.scene(spans, one) returns first and rig.scene(spans, other) returns second {
    identical(first, second)
  }
}

// The frame of the original that a frame of a caption comes from.
pub fn Rig.source_frame(self, spans: [Span], frame: Int) -> Int {
  (index, offset) = locate(spans, frame)
  (beat, span) = (@beats[index], spans[index])
  start = @template.start_of(index)
  if offset >= span.playing { return start + beat.frames }
  start
    + if beat.pace == :cycle { offset % beat.frames } else { offset * beat.frames / span.playing }
}

// The names of the layers that would be seen to jump as a repeating part starts over.
pub fn Rig.jumping_layers(self, index: Int) -> List<Text> {
  var names = List<Text>()
  if @beats[index].pace != :cycle { return names }
  for at, motion in @motions[index] {
    if not motion.pose_at(0).looks_like(motion.pose_at(@beats[index].frames)) {
      names.push(@template.layers[at].name)
    }
  }

  names
}
