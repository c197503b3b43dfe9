// Cuts a part in two, or one move with a new keyframe, and leaves the original playing as it did.
import ./curve { Piece }
import ./layer { Layer, Property }
import ./phrase { Move, Phrase }
import ./template { Part, Template }
import ./timing { Length, Limit }
import ./track { Keyframe, Track, Value }

// A keyframe can't have a value that's `too_large`, and a move can't go `there_and_back`.
pub type Obstacle = too_large | there_and_back
pub data CannotSplit { layer: Text, property: Property, obstacle: Obstacle }

// `refused` is what was asked for, such as "split".
pub fn CannotSplit.reason(self, refused: Str) -> Text {
  why = match @obstacle {
    :too_large => "overshoots past 9,999 here, which a keyframe can't hold"
    :there_and_back => "would end one half where it began, and lose the swing in between"
  }

  "A {refused} here would change the animation: the {@property.label} of “{@layer}” {why}. Try another frame."
}

pub fn can_split(template: Template, frame: Int) -> Bool {
  template.start_of(template.part_at(frame)) < frame < template.frames()
}

pub fn split_part(edit template: Template, frame: Int) fails CannotSplit {
  claim if fails { identical(template, old template) }

  if not can_split(template, frame) { return }
  index = template.part_at(frame)
  offset = frame - template.start_of(index)
  var layers = copy template.layers
  for edit layer in layers {
    for property in layer.animated() {
      layer.tracks[property] = split_track(template, layer, property, index, offset)
    }
  }

  template.layers = layers
  whole = template.parts[index]
  limits = whole.longest.map(limit => divide_limit(limit, whole.frames, offset))
  template.parts.insert(index + 1, Part {
    ..whole,
    name: "{whole.name} 2",
    frames: whole.frames - offset,
    longest: limits.map(it => it.1),
  })

  template.parts[index].frames = offset
  template.parts[index].longest = limits.map(it => it.0)
}

// The limits of a part's halves, the first of which has `offset` of its `frames`.
fn divide_limit(limit: Limit, frames: Length, offset: Int) -> (Limit, Limit) {
  require 0 < offset < frames
  claim result.0 == limit * offset / frames and result.0 + result.1 == limit

  // If the whole had room to play as it was drawn, so has each half.
  claim if limit >= frames { result.0 >= offset and result.1 >= frames - offset }

  first = Int(i128(limit) * offset / frames)
  (first, limit - first)
}

// The frame mustn't have a keyframe yet.
pub fn add_key(edit template: Template, id: Int, property: Property, frame: Int) fails CannotSplit {
  claim if fails { identical(template, old template) }

  layer = template.layer(id) else return
  index = template.part_at(frame)
  var keyed = split_track(template, layer, property, index, frame - template.start_of(index))

  // Nothing moves here, but a half that was rounded flat still has a piece to share out.
  if keyed.key_at(frame) is none {
    var key = Keyframe { frame, value: keyed.settled_at(frame), ease: keyed.ease_at(frame) }
    if arrival_after(template, keyed, frame) is some((arrival, time))
        and arrival.piece is some(piece) {
      (first, second) = piece.split(time)
      key.piece = first
      keyed.put(Keyframe { ..arrival, piece: second })
    }

    keyed.put(key)
  }

  template.change_track(id, property, track => track = copy keyed)
}

// If the keyframe cut a move in two, the move is whole again.
pub fn remove_key(edit template: Template, id: Int, property: Property, frame: Int) {
  var track = (template.layer(id) else return).track(property)
  if rejoined(template, track, frame) is some(arrival) { track.put(arrival) }
  track.remove(frame)
  template.change_track(id, property, it => it = copy track)
}

// For a frame inside a part, the part's next keyframe, and how much of the time to it has gone.
fn arrival_after(template: Template, track: Track, frame: Int) -> (Keyframe, F64)? {
  index = template.part_at(frame)
  start = template.start_of(index)
  keys = track.keys_in(start, template.parts[index].frames)
  arrival = try keys.first_where(key => start < frame < key.frame)
  began = keys.last_where(key => key.frame < frame)?.frame else start
  (arrival, F64(frame - began) / F64(arrival.frame - began))
}

// What the next keyframe becomes, if the one at this frame is between two pieces of a curve.
fn rejoined(template: Template, track: Track, frame: Int) -> Keyframe? {
  (arrival, time) = try arrival_after(template, track, frame)
  (middle, second) = (try track.key_at(frame), try arrival.piece)
  first = middle.piece
    else Piece.of(middle.ease.curve(), F64(track.settled_at(frame - 1)), F64(middle.value))
  unsplit = arrival.with_ease(arrival.ease)
  if Piece.join(first, second, time) is some(piece) {
    eased = Piece.of(arrival.ease.curve(), piece.from.round(), piece.to.round())
    return if piece.matches(eased) { unsplit } else { Keyframe { ..arrival, piece } }
  }

  // Halves that have been retimed since no longer make one curve, and go back to their ease.
  if middle.piece?.to == second.from { unsplit } else { none }
}

// A move that's under way gets a keyframe, and each half keeps its own piece of the curve.
fn split_track(
  template: Template,
  layer: Layer,
  property: Property,
  index: Int,
  offset: Int,
) -> Track fails CannotSplit {
  (track, start) = (layer.track(property), template.start_of(index))
  phrase = template.phrase(layer, property, index)
  move = phrase.moves.first_where(it => it.start < offset < it.end) else return track
  arrival = track.key_at(start + move.end) else panic("a move ends at a keyframe")
  whole = unrounded(move, arrival)
  (first, second) = whole.split(move.time_at(offset))

  // The nearest value may be the one that a half begins or ends with, and that half wouldn't move.
  values = [first.to.floor(), first.to.ceil()]
    .sorted_by(it => (it - first.to).abs())
    .filter_map(it => Value.of(it.to_int_clamped()))
  for value in values {
    var halved = copy track
    halved.put(Keyframe { frame: start + offset, value, ease: arrival.ease, piece: first })
    halved.put(Keyframe { ..arrival, piece: second })
    if plays_as(Phrase.of(halved, start, template.parts[index].frames), move, whole, property) {
      return halved
    }
  }

  obstacle: Obstacle = if values.size < 2 { :too_large } else { :there_and_back }
  fail CannotSplit { layer: layer.name, property, obstacle }
}

// A half that's split again goes by its own piece, unless its values have been changed since.
fn unrounded(move: Move, arrival: Keyframe) -> Piece {
  (from, to) = (F64(move.from), F64(move.to))
  if arrival.piece is some(piece) and is_near(piece.from, from) and is_near(piece.to, to) {
    return piece
  }

  Piece.of(move.curve, from, to)
}

fn plays_as(phrase: Phrase, move: Move, whole: Piece, property: Property) -> Bool {
  for offset in move.start..move.end {
    shown = property.limit(phrase.value_at(offset))
    wanted = [move.value_at(offset), whole.value_at(move.time_at(offset))]
    if not wanted.all(value => is_near(shown, property.limit(value))) { return false }
  }

  true
}

// This is a little under one pixel, percent or degree, since an export rounds again.
fn is_near(one: F64, other: F64) -> Bool { (one - other).abs() <= 0.99 }
