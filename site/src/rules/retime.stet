// Writes out what one property does in one caption, as keyframes that need no template to play.
import ./curve { Curve }
import ./layer { Property }
import ./phrase { Move, Phrase }
import ./rig { Rig }
import ./timing { Beat, Span, all_suit, first_frame }
import ./track { Value }

// `curve` shapes the move to the next keyframe. If it's none, the value holds until then.
pub data TimedKey { frame: Int, value: F64, curve: Curve? = none }

// What a player shows at a frame, as README.md tells it to.
pub spec fn played(keys: [TimedKey], frame: Int) -> F64 {
  last = keys.last() else return 0.0
  if last.frame <= frame { return last.value }
  earlier = keys[..keys.size - 1]
  if earlier.last() is some(key) and 0 <= key.frame < frame and key.curve is some(curve) {
    return curve.between(key.value, last.value, frame - key.frame, last.frame - key.frame)
  }

  played(earlier, frame)
}

// The keyframes begin at frame 0 and are in order, and each move has somewhere to go.
pub spec fn is_playable(keys: [TimedKey]) -> Bool {
  keys.size > 0
    and keys[0].frame == 0
    and keys[keys.size - 1].curve is none
    and every i in 1..keys.size { 0 <= keys[i - 1].frame < keys[i].frame }
}

pub fn retime(rig: Rig, spans: [Span], layer_index: Int, property: Property) -> List<TimedKey> {
  proved require all_suit(spans, rig.beats) and 0 <= layer_index < rig.template.layers.size

  // At every frame of the caption, the keyframes give the very value that the page shows.
  claim is_playable(result)
  claim every part in 0..spans.size {
    plays_part(
      result,
      first_frame(spans, part),
      rig.motions[part][layer_index].phrase(property),
      rig.beats[part],
      spans[part],
    )
  }

  var recording = Recording { keys: [TimedKey { frame: 0, value: 0.0 }], value: 0 }, start = 0
  for part, span in spans {
    invariant start == first_frame(spans, part) and recording.end() <= start
    invariant every done in 0..part {
      0 <= first_frame(spans, done)
        and first_frame(spans, done) + spans[done].playing + spans[done].held <= start
    }

    invariant every done in 0..part {
      plays_part(
        recording.keys,
        first_frame(spans, done),
        rig.motions[done][layer_index].phrase(property),
        rig.beats[done],
        spans[done],
      )
    }

    recording.add_part(
      start,
      rig.motions[part][layer_index].phrase(property),
      rig.beats[part],
      span,
    )
    start += span.frames()
  }

  recording.keys
}

// Whether the keyframes show what the page does, all through a part that begins at `start`.
pub spec fn plays_part(
  keys: [TimedKey],
  start: Int,
  phrase: Phrase,
  beat: Beat,
  span: Span,
) -> Bool {
  every offset: Int {
    if 0 <= offset < span.playing + span.held
        and phrase.value_in(beat, span, offset) returns value {
      identical(played(keys, start + offset), value)
    }
  }
}

spec fn agree_before(keys: [TimedKey], others: [TimedKey], end: Int) -> Bool {
  every frame in 0..end { identical(played(keys, frame), played(others, frame)) }
}

// The keyframes so far, and the value that they end on.
type Recording { keys: List<TimedKey>, value: Value }
  claim is_playable(@keys) and identical(@keys[@keys.size - 1].value, F64(@value))

fn Recording.end(self) -> Int { @keys[@keys.size - 1].frame }

fn Recording.add_part(edit self, start: Int, phrase: Phrase, beat: Beat, span: Span) {
  proved require @end() <= start and phrase.fits(beat.frames) and span.suits(beat)
  proved require beat.pace != :hold or phrase.moves.is_empty()
  claim agree_before(@keys, old @keys, start) and @end() <= start + span.playing
  claim plays_part(@keys, start, phrase, beat, span)

  match beat.pace {
    :fixed | :hold => @add_phrase(start, phrase, span.playing)
    :drift => @add_phrase(start, phrase.stretched(beat.frames, span.playing), span.playing)
    :cycle => {
      @add_cycles(start, phrase, beat.frames, span.playing / beat.frames)
      @jump_to(start + span.playing, phrase.closing())
    }
  }
}

fn Recording.add_cycles(edit self, start: Int, phrase: Phrase, frames: Int, cycles: Int) {
  proved require @end() <= start and phrase.fits(frames) and frames > 0 and cycles >= 0
  claim agree_before(@keys, old @keys, start) and @end() <= start + cycles * frames
  claim every offset in 0..cycles * frames {
    identical(played(@keys, start + offset), phrase.value_at(offset % frames))
  }

  for cycle in 0..cycles {
    invariant every offset in 0..cycle * frames {
      identical(played(@keys, start + offset), phrase.value_at(offset % frames))
    }

    @add_phrase(start + cycle * frames, phrase, frames)
  }
}

fn Recording.add_phrase(edit self, start: Int, phrase: Phrase, frames: Int) {
  proved require @end() <= start and phrase.fits(frames) and frames >= 0
  claim agree_before(@keys, old @keys, start) and @end() <= start + frames
  claim every frame in start..start + frames {
    identical(played(@keys, frame), phrase.value_at(frame - start))
  }

  @jump_to(start, phrase.opening)
  for at, move in phrase.moves {
    invariant @end() <= start + phrase.frame_after(at) and @value == phrase.value_after(at)
    invariant every frame in start..start + phrase.frame_after(at) {
      identical(played(@keys, frame), phrase.value_at(frame - start))
    }

    @add_move(start, move)
  }
}

fn Recording.add_move(edit self, start: Int, move: Move) {
  proved require @end() <= start + move.start and move.start < move.end and move.from == @value
  claim agree_before(@keys, old @keys, start + move.start + 1)
  claim @end() == start + move.end and @value == move.to
  claim every frame in start + move.start + 1..start + move.end {
    identical(played(@keys, frame), move.value_at(frame - start))
  }

  if @end() == start + move.start { _ = @keys.pop() }
  @keys.push(TimedKey { frame: start + move.start, value: F64(move.from), curve: move.curve })
  @keys.push(TimedKey { frame: start + move.end, value: F64(move.to) })
  @value = move.to
}

// A cycle that doesn't end as it began has to jump back. Its last move may end on that very frame,
// and a frame can't have two values, so then that move is spelled out a frame at a time.
fn Recording.jump_to(edit self, frame: Int, value: Value) {
  proved require @end() <= frame
  claim agree_before(@keys, old @keys, frame) and @end() <= frame and @value == value

  if @value == value { return }
  if @end() == frame and @keys.pop() is some(arrival) { spell_out(edit @keys, arrival) }
  @keys.push(TimedKey { frame, value: F64(value) })
  @value = value
}

fn spell_out(edit keys: List<TimedKey>, arrival: TimedKey) {
  proved require is_playable(keys + [arrival])
  claim agree_before(keys, old keys + [arrival], arrival.frame)
  claim if arrival.frame == 0 {
    keys.is_empty()
  } else {
    is_playable(keys) and keys[keys.size - 1].frame < arrival.frame
  }

  departure = copy (keys.last() else return)
  curve = departure.curve else return
  keys[keys.size - 1].curve = none
  frames = arrival.frame - departure.frame
  for offset in 1..frames {
    invariant is_playable(keys) and keys[keys.size - 1].frame == departure.frame + offset - 1
    invariant agree_before(keys, old keys + [arrival], departure.frame + offset)

    value = curve.between(departure.value, arrival.value, offset, frames)
    keys.push(TimedKey { frame: departure.frame + offset, value })
  }
}
