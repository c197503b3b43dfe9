// Puts a keyframe between two others, and leaves the original playing as it did. Splitting a part
// and pressing a diamond both do that.
import ./curve { Piece }
import ./layer { Layer, Property }
import ./phrase { Phrase }
import ./template { Template }
import ./track { Keyframe, Track, Value }

// A keyframe can't have a value that's `too_large`, and a move can't go `there_and_back`.
pub type Cause = too_large | there_and_back
pub data CannotCut { layer: Text, property: Property, cause: Cause }

pub fn CannotCut.reason(self) -> Text {
  why = match @cause {
    :too_large => "overshoots past 9,999 here, which a keyframe can't hold"
    :there_and_back => "would end one half where it began, and lose the swing in between"
  }

  "the {@property.label} of “{@layer}” {why}"
}

// The way to a keyframe from the one before it, or from the start of its part if that's later.
pub data Leg { start: Int, from: Value, arrival: Keyframe }

// The leg that's under way at a frame. None is at a keyframe, or at the start of a part.
pub fn Leg.at(template: Template, track: Track, frame: Int) -> Leg? {
  arrival = try track.keys.first_where(key => key.frame >= frame)
  index = template.part_at(frame)
  (part_start, part_end) = (template.start_of(index), template.start_of(index + 1))
  if not (part_start < frame < arrival.frame <= part_end) { return none }
  start = track.keys.last_where(key => part_start < key.frame < frame)?.frame else part_start
  Leg { start, from: track.settled_at(start), arrival }
}

pub fn Leg.moves(self) -> Bool { @from != @arrival.value }

// How much of its time has gone at a frame, from 0 to 1.
pub fn Leg.time_at(self, frame: Int) -> F64 { F64(frame - @start) / F64(@arrival.frame - @start) }

// The layer's track, with a keyframe at this frame of the leg.
pub fn Leg.cut(self, template: Template, layer: Layer, property: Property, frame: Int) -> Track
    fails CannotCut {
  track = layer.track(property)

  // A half that was rounded flat doesn't move, but still has a piece to share out.
  if not @moves() { return @halve(track, frame, @from, @arrival.piece) }

  // The nearest value may be the one that a half begins or ends with, and that half wouldn't move.
  whole = @unrounded()
  reached = whole.value_at(@time_at(frame))
  values = [reached.floor(), reached.ceil()]
    .sorted_by(it => (it - reached).abs())
    .filter_map(it => Value.of(it.to_int_clamped()))
  for value in values {
    halved = @halve(track, frame, value, whole)
    if @plays_alike(template, property, track, halved) { return halved }
  }

  cause: Cause = if values.size < 2 { :too_large } else { :there_and_back }
  fail CannotCut { layer: layer.name, property, cause }
}

// Each half keeps its own piece of the `whole` curve.
fn Leg.halve(self, take track: Track, frame: Int, value: Value, whole: Piece?) -> Track {
  pieces = whole.map(piece => piece.split(@time_at(frame)))
  track.put(Keyframe { frame, value, ease: @arrival.ease, piece: pieces.map(it => it.0) })
  track.put(Keyframe { ..@arrival, piece: pieces.map(it => it.1) })
  track
}

// A half that's cut again goes by its own piece, unless its values have been changed since.
fn Leg.unrounded(self) -> Piece {
  (from, to) = (F64(@from), F64(@arrival.value))
  if @arrival.piece is some(piece) and is_near(piece.from, from) and is_near(piece.to, to) {
    return piece
  }

  Piece.of(@arrival.curve_from(@from), from, to)
}

// Whether each frame of the leg is near what it was, and also near the curve before any rounding.
fn Leg.plays_alike(
  self,
  template: Template,
  property: Property,
  before: Track,
  after: Track,
) -> Bool {
  index = template.part_at(@start)
  (part_start, frames) = (template.start_of(index), template.parts[index].frames)
  (was, now) = (Phrase.of(before, part_start, frames), Phrase.of(after, part_start, frames))
  whole = @unrounded()
  for frame in @start..@arrival.frame {
    shown = property.limit(now.value_at(frame - part_start))
    wanted = [was.value_at(frame - part_start), whole.value_at(@time_at(frame))]
    if not wanted.all(value => is_near(shown, property.limit(value))) { return false }
  }

  true
}

// This is a little under one pixel, percent or degree, since an export rounds again.
fn is_near(one: F64, other: F64) -> Bool { (one - other).abs() <= 0.99 }
