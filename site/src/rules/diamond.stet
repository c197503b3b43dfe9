// What a property's diamond does: it adds a keyframe without changing how the original plays, or
// takes one away.
import ./curve { Piece }
import ./cutting { CannotCut, Leg }
import ./layer { Property }
import ./template { Template }
import ./track { Keyframe, Value }

// The frame mustn't have a keyframe yet.
pub fn add_key(edit template: Template, id: Int, property: Property, frame: Int) fails CannotCut {
  claim if fails { identical(template, old template) }

  layer = template.layer(id) else return
  var track = layer.track(property)
  if Leg.at(template, track, frame) is some(leg) {
    track = leg.cut(template, layer, property, frame)
  } else if track.key_at(frame) is none {
    track.put(Keyframe { frame, value: track.settled_at(frame), ease: track.ease_at(frame) })
  }

  template.change_track(id, property, it => it = copy track)
}

// If the keyframe cut a move in two, the move is whole again.
pub fn remove_key(edit template: Template, id: Int, property: Property, frame: Int) {
  var track = (template.layer(id) else return).track(property)
  middle = track.key_at(frame) else return
  from = track.settled_at(frame - 1)
  track.remove(frame)
  if Leg.at(template, track, frame) is some(leg) { track.put(rejoined(leg, from, middle)) }
  template.change_track(id, property, it => it = copy track)
}

// What a leg's arrival becomes without the `middle` keyframe, whose own move began at `from`.
fn rejoined(leg: Leg, from: Value, middle: Keyframe) -> Keyframe {
  arrival = leg.arrival
  second = arrival.piece else return arrival
  first = middle.piece else Piece.of(middle.ease.curve(), F64(from), F64(middle.value))
  unsplit = arrival.with_ease(arrival.ease)
  if Piece.join(first, second, leg.time_at(middle.frame)) is some(piece) {
    eased = Piece.of(arrival.ease.curve(), piece.from.round(), piece.to.round())
    return if piece.matches(eased) { unsplit } else { Keyframe { ..arrival, piece } }
  }

  // Halves that have been retimed since no longer make one curve, and go back to their ease.
  if middle.piece?.to == second.from { unsplit } else { arrival }
}
