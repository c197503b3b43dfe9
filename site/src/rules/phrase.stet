// A phrase is what one property does during one part. No move crosses from one part into the next,
// so stretching a part can't change how its neighbors look.
import ./timing { Beat, Length, Span }
import ./track { Ease, Track, Value }

// `start` and `end` count frames from the start of the part.
pub data Move { start: Int, end: Int, from: Value, to: Value, ease: Ease }

pub fn Move.frames(self) -> Int { @end - @start }

pub fn Move.value_at(self, offset: Int) -> F64 {
  F64(@from) + F64(@to - @from) * @ease.progress(F64(offset - @start) / F64(@frames()))
}

// This move, in a part that was drawn `drawn` frames long and has been stretched to `frames`.
pub fn Move.stretched(self, drawn: Length, frames: Int) -> Move {
  claim if frames == drawn { result == self }

  // Stretching never speeds a move up, or pushes it out of its part.
  claim if frames >= drawn and 0 <= @start <= @end <= drawn {
    result.frames() >= @frames() and 0 <= result.start and result.end <= frames
  }

  Move { ..self, start: @start * frames / drawn, end: @end * frames / drawn }
}

pub data Phrase { opening: Value, moves: List<Move> }

// A move begins at the keyframe before it, or at the start of its part if that's later.
pub fn Phrase.of(track: Track, start: Int, frames: Length) -> Phrase {
  opening = track.settled_at(start)
  var moves = List<Move>(), offset = 0, value = opening
  for key in track.keys_in(start, frames) {
    end = key.frame - start
    if key.value != value {
      moves.push(Move { start: offset, end, from: value, to: key.value, ease: key.ease })
    }

    (offset, value) = (end, key.value)
  }

  Phrase { opening, moves }
}

pub fn Phrase.closing(self) -> Value { @moves.last()?.to else @opening }

// The value as the designer drew it, `offset` frames into the part.
pub fn Phrase.value_at(self, offset: Int) -> F64 {
  move = @moves.last_where(it => it.start < offset) else return F64(@opening)
  if offset >= move.end { F64(move.to) } else { move.value_at(offset) }
}

pub fn Phrase.stretched(self, drawn: Length, frames: Int) -> Phrase {
  Phrase { opening: @opening, moves: @moves.map(move => move.stretched(drawn, frames)) }
}

// The value in a caption, `offset` frames into the span that this part was given.
pub fn Phrase.value_in(self, beat: Beat, span: Span, offset: Int) -> F64 {
  if @moves.is_empty() { return F64(@opening) }
  match beat.pace {
    :fixed | :hold => @value_at(offset)
    :drift => @stretched(beat.frames, span.playing).value_at(offset)
    :cycle if offset < span.playing => @value_at(offset % beat.frames)
    :cycle => F64(@closing())
  }
}

pub proof fn fixed_parts_look_alike(phrase: Phrase, beat: Beat, span: Span, offset: Int) {
  require beat.pace == :fixed
  claim identical(phrase.value_in(beat, span, offset), phrase.value_at(offset))
}

pub proof fn the_remainder_is_still(phrase: Phrase, beat: Beat, span: Span, one: Int, other: Int) {
  require beat.pace == :cycle and one >= span.playing and other >= span.playing
  claim identical(phrase.value_in(beat, span, one), phrase.value_in(beat, span, other))
}
