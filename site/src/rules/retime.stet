// Writes out what one property does in one caption, as keyframes that need no template to play.
import ./layer { Property }
import ./phrase { Move }
import ./rig { Rig }
import ./timing { Span }
import ./track { Ease }

// `ease` shapes the move to the next keyframe. If it's none, the value holds until then.
pub data TimedKey { frame: Int, value: F64, ease: Ease? = none }

pub fn retime(rig: Rig, spans: [Span], layer_index: Int, property: Property) -> List<TimedKey> {
  var keys = List<TimedKey>(), start = 0
  for part, span in spans {
    beat = rig.beats[part]
    phrase = rig.motions[part][layer_index].phrase(property)
    (plays, frames) = if beat.pace == :cycle {
      (span.playing / beat.frames, Int(beat.frames))
    } else {
      (1, span.playing)
    }

    played = phrase.stretched(beat.frames, frames)
    for play in 0..plays {
      jump_to(edit keys, start + play * frames, F64(phrase.opening))
      for move in played.moves { add_move(edit keys, start + play * frames, move) }
    }

    jump_to(edit keys, start + span.playing, F64(phrase.closing()))
    start += span.frames()
  }

  keys
}

fn add_move(edit keys: List<TimedKey>, start: Int, move: Move) {
  if keys.last()?.frame == start + move.start { _ = keys.pop() }
  keys.push(TimedKey { frame: start + move.start, value: F64(move.from), ease: move.ease })
  keys.push(TimedKey { frame: start + move.end, value: F64(move.to) })
}

// A cycle that doesn't end as it began has to jump back. Its last move may end on that very frame,
// and a frame can't have two values, so then that move is spelled out a frame at a time.
fn jump_to(edit keys: List<TimedKey>, frame: Int, value: F64) {
  if keys.last()?.value == value { return }
  if keys.last()?.frame == frame and keys.pop() is some(arrival) { spell_out(edit keys, arrival) }
  keys.push(TimedKey { frame, value })
}

fn spell_out(edit keys: List<TimedKey>, arrival: TimedKey) {
  departure = copy (keys.last() else return)
  ease = departure.ease else return
  _ = keys.pop()
  frames = arrival.frame - departure.frame
  for offset in 0..frames {
    risen = (arrival.value - departure.value) * ease.progress(F64(offset) / F64(frames))
    keys.push(TimedKey { frame: departure.frame + offset, value: departure.value + risen })
  }
}
