// A phrase is what one property does during one part. No move crosses from one part into the next,
// so stretching a part can't change how its neighbors look.
import ./curve { Curve }
import ./timing { Beat, Length, Span }
import ./track { Track, Value }

part proofs/phrase

// `start` and `end` count frames from the start of the part.
pub data Move { start: Int, end: Int, from: Value, to: Value, curve: Curve } where start >= 0

pub fn Move.frames(self) -> Int { @end - @start }

pub fn Move.value_at(self, offset: Int) -> F64 {
  @curve.between(F64(@from), F64(@to), offset - @start, @frames())
}

// This move, in a part that was drawn `drawn` frames long and has been stretched to `frames`.
pub fn Move.stretched(self, drawn: Length, frames: Int) -> Move {
  claim if frames == drawn { identical(result, self) }

  // Stretching never speeds a move up, or pushes it out of its part.
  claim if frames >= drawn and 0 <= @start <= @end <= drawn {
    result.frames() >= @frames() and 0 <= result.start and result.end <= frames
  }

  Move { ..self, start: @start * frames / drawn, end: @end * frames / drawn }
}

pub data Phrase { opening: Value, moves: List<Move> }

// The value once the first `count` moves are over, and the frame at which they are.
pub spec fn Phrase.value_after(self, count: Int) -> Value {
  if 0 < count <= @moves.size { @moves[count - 1].to } else { @opening }
}

pub spec fn Phrase.frame_after(self, count: Int) -> Int {
  if 0 < count <= @moves.size { @moves[count - 1].end } else { 0 }
}

// The moves stay inside a part of this length and take turns, each going on from the last's value.
pub spec fn Phrase.fits(self, frames: Int) -> Bool {
  every i, move in @moves {
    move.start < move.end <= frames
      and move.from == @value_after(i)
      and every earlier in 0..i { @moves[earlier].end <= move.start }
  }
}

// A move begins at the keyframe before it, or at the start of its part if that's later.
pub fn Phrase.of(track: Track, start: Int, frames: Length) -> Phrase {
  claim result.fits(frames)

  opening = track.settled_at(start)
  var moves = List<Move>(), offset = 0, value = opening
  for at, key in track.keys {
    invariant offset >= 0
      and (offset == 0 or (at > 0 and offset <= track.keys[at - 1].frame - start))
    invariant every move in moves { move.end <= offset }
    invariant value == (moves.last()?.to else opening)

    if not (start < key.frame <= start + frames) { continue }
    end = key.frame - start
    if key.value != value {
      curve = key.curve_from(value)
      moves.push(Move { start: offset, end, from: value, to: key.value, curve })
    }

    (offset, value) = (end, key.value)
  }

  Phrase { opening, moves }
}

pub fn Phrase.closing(self) -> Value { @moves.last()?.to else @opening }

// The value as the designer drew it, `offset` frames into the part.
pub fn Phrase.value_at(self, offset: Int) -> F64 {
  claim never panics

  move = @moves.last_where(it => it.start < offset) else return F64(@opening)
  if offset >= move.end { F64(move.to) } else { move.value_at(offset) }
}

pub fn Phrase.stretched(self, drawn: Length, frames: Int) -> Phrase {
  claim if @fits(drawn) and frames >= drawn { result.fits(frames) }

  prove every one in @moves {
    every other in @moves {
      if 0 <= one.end <= other.start and frames >= 0 {
        one.end * frames / drawn <= other.start * frames / drawn
      }
    }
  }

  Phrase { opening: @opening, moves: @moves.map(move => move.stretched(drawn, frames)) }
}

// The value in a caption, `offset` frames into the span that this part was given.
pub fn Phrase.value_in(self, beat: Beat, span: Span, offset: Int) -> F64 {
  if @moves.is_empty() { return F64(@opening) }
  match beat.pace {
    :fixed | :hold => @value_at(offset)
    :drift => @stretched(beat.frames, span.playing).value_at(offset)
    :cycle if offset < span.playing => @value_at(offset % beat.frames)
    :cycle => F64(@closing())
  }
}
