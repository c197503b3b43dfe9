// Finds the layers that don't fit while a caption is being read. On its way in or out, a layer may
// go anywhere.
import ./containment {
  background_of, counts, has_room, has_room_for, is_judged, one_pose_throughout, stays_in,
  stays_in_between, stays_in_while_moving, stays_in_while_still, sticks_out,
}
import ./geometry { Footprint, Outline, safe_area }
import ./layer { Layer }
import ./reading { Still, can_see, exact_frames_before, frames_before, texts_move }
import ./rig { Motion, Pose, Rig }
import ./template { Words }
import ./timing { Beat, Span, all_suit }

// A layer sticks out of its `background`, or out of the safe area if that's none.
pub data Overflow { layer: Text, background: Text?, pixels: Int }

// Returns the one that sticks out furthest. In a tie that's the hindmost, which is the background.
pub fn find_overflow(rig: Rig, footprints: [Footprint], words: Words, spans: [Span]) -> Overflow? {
  proved require all_suit(spans, rig.beats) and footprints.size == rig.template.layers.size
  claim (result is none) == has_room(rig, footprints, words, spans)

  var worst: Overflow? = none
  for index, layer in rig.template.layers {
    invariant (worst is none)
      == every done in 0..index { has_room_for(rig, footprints, words, spans, done) }

    if not depends_on_words(layer) or footprints[index].width == 0 { continue }
    worst =
      worse(worst, Subject.of(rig.template.layers, footprints, index).overflow(rig, words, spans))
  }

  worst
}

fn worse(take earlier: Overflow?, take later: Overflow?) -> Overflow? {
  next = later else return earlier
  if earlier is some(found) and found.pixels > next.pixels { earlier } else { later }
}

// The layer that's being judged. `behind` is the index of its background, or its own if it has
// none.
type Subject { layers: [Layer], footprints: [Footprint], index: Int, behind: Int }
  claim 0 <= @index < @layers.size and @footprints.size == @layers.size
  claim @behind == background_of(@layers, @index)
    and is_judged(@layers[@index], @footprints[@index])

fn Subject.of(layers: [Layer], footprints: [Footprint], index: Int) -> Subject {
  proved require 0 <= index < layers.size and footprints.size == layers.size
  proved require is_judged(layers[index], footprints[index])

  behind = layers.find_where(other => other.id == layers[index].background) else index
  Subject { layers, footprints, index, behind }
}

fn Subject.overflow(self, rig: Rig, words: Words, spans: [Span]) -> Overflow? {
  proved require all_suit(spans, rig.beats) and identical(@layers, rig.template.layers)
  claim (result is none) == has_room_for(rig, @footprints, words, spans, @index)

  var worst = @overflow_while_still(rig, words, spans)
  for part in 0..spans.size {
    invariant (worst is none)
      == (stays_in_while_still(rig, @footprints, words, spans, @index) and every done in 0..part {
        stays_in_while_moving(rig, @footprints, words, spans, done, @index)
      })

    worst = worse(worst, @overflow_while_moving(rig, words, spans, part))
  }

  worst
}

fn Subject.overflow_while_still(self, rig: Rig, words: Words, spans: [Span]) -> Overflow? {
  proved require all_suit(spans, rig.beats) and identical(@layers, rig.template.layers)
  claim (result is none) == stays_in_while_still(rig, @footprints, words, spans, @index)

  var worst: Overflow? = none, settled_part: Int? = none
  for at, still in rig.stills {
    invariant (worst is none) == every done in rig.stills[..at] {
      if counts(rig, words, spans, done) { stays_in(rig, @footprints, spans, done, @index) }
    }

    invariant every other in rig.stills {
      if worst is none and other.part == settled_part {
        stays_in(rig, @footprints, spans, other, @index)
      }
    }

    if still.part == settled_part or not still.shows(words) { continue }
    motions = rig.motions[still.part]
    beat = rig.beats[still.part]

    // A part that isn't played leaves only the pose that it ends in.
    if spans[still.part].playing == 0 and still.end <= beat.frames { continue }
    worst = worse(worst, @overflow_at(still.scene[@index], still.scene[@behind]))
    if beat.pace == :drift and @moves_between(motions, still.start, still.end) {
      worst = worse(worst, @overflow_when_stretched(motions, beat, spans[still.part], still))
    }

    // Most layers keep one pose for a whole part, which only has to be judged once.
    if not @moves_between(motions, 0, beat.frames) {
      proof one_pose_throughout(rig, still.part, @index)
      proof one_pose_throughout(rig, still.part, @behind)
      settled_part = still.part
    }
  }

  worst
}

fn Subject.moves_between(self, motions: [Motion], start: Int, end: Int) -> Bool {
  motions[@index].moves_between(start, end) or motions[@behind].moves_between(start, end)
}

// Stretching shows poses between those that were drawn, where an overshoot or a turn may reach
// further.
fn Subject.overflow_when_stretched(
  self,
  motions: [Motion],
  beat: Beat,
  span: Span,
  still: Still,
) -> Overflow? {
  proved require motions.size == @layers.size
  spec start = exact_frames_before(beat, span, still.start)
  spec end = exact_frames_before(beat, span, still.end)
  claim (result is none)
    == stays_in_between(@layers, @footprints, @index, motions, beat, span, start, end)

  var worst: Overflow? = none
  for offset in frames_before(beat, span, still.start)..frames_before(beat, span, still.end) {
    worst = worse(worst, @overflow_in(motions, beat, span, offset))
  }

  worst
}

// Words can be read as they move, except in a fixed part, where they may be sliding into place.
fn Subject.overflow_while_moving(
  self,
  rig: Rig,
  words: Words,
  spans: [Span],
  part: Int,
) -> Overflow? {
  proved require all_suit(spans, rig.beats) and identical(@layers, rig.template.layers)
  proved require 0 <= part < spans.size
  claim (result is none) == stays_in_while_moving(rig, @footprints, words, spans, part, @index)

  motions = rig.motions[part]
  (beat, span) = (rig.beats[part], spans[part])
  if beat.pace == :fixed or not texts_move(@layers, motions, beat.frames) { return none }

  // Every cycle is like the first, and the frames that are held after them are still.
  frames = if beat.pace == :cycle { min(span.playing, beat.frames) } else { span.playing }
  var worst: Overflow? = none
  for offset in 0..frames {
    found = @overflow_in(motions, beat, span, offset) else continue
    if can_see(@layers, motions, :name_text, beat, span, offset)
        and (words.role.is_empty() or can_see(@layers, motions, :role_text, beat, span, offset)) {
      worst = worse(worst, found)
    }
  }

  worst
}

fn Subject.overflow_in(self, motions: [Motion], beat: Beat, span: Span, offset: Int) -> Overflow? {
  pose = motions[@index].pose_in(beat, span, offset)
  if @behind == @index { return @overflow_at(pose, pose) }
  @overflow_at(pose, motions[@behind].pose_in(beat, span, offset))
}

fn Subject.overflow_at(self, pose: Pose, pose_behind: Pose) -> Overflow? {
  claim (result is not none) == sticks_out(@layers, @footprints, @index, pose, pose_behind)

  if not pose.is_visible() { return none }
  layer = @layers[@index]
  outline = Outline.of(layer, @footprints[@index], pose)
  pixels = outline.bounds().overhang(safe_area)
  if @behind != @index {
    spilled = outline.overhang(Outline.of(@layers[@behind], @footprints[@behind], pose_behind))
    if spilled > 0 and spilled >= pixels {
      return Overflow { layer: layer.name, background: @layers[@behind].name, pixels: spilled }
    }
  }

  if pixels > 0 { Overflow { layer: layer.name, background: none, pixels } } else { none }
}

// Any other layer is the same in every caption, so if it runs off the picture, that's by design.
fn depends_on_words(layer: Layer) -> Bool {
  layer.is_text() or layer.fits != :nothing or layer.follows != :nothing
}
