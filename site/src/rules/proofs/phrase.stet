part of phrase

proof fn stretching_keeps_order(earlier: Int, later: Int, drawn: Int, frames: Int) {
  require 0 <= earlier <= later and drawn > 0 and frames >= 0
  claim earlier * frames / drawn <= later * frames / drawn
  claim if earlier < later and frames >= drawn { earlier * frames / drawn < later * frames / drawn }
}

// What a phrase shows between the end of one move and the end of the next.
proof fn after_moves(phrase: Phrase, frames: Int, count: Int, offset: Int) {
  require phrase.fits(frames) and 0 <= count <= phrase.moves.size
  require phrase.frame_after(count) <= offset <= Int.max_value()
  require count == phrase.moves.size or offset < phrase.moves[count].end
  claim if count < phrase.moves.size and phrase.moves[count].start < offset {
    identical(phrase.value_at(offset), phrase.moves[count].value_at(offset))
  } else {
    identical(phrase.value_at(offset), F64(phrase.value_after(count)))
  }
}

// A frame without a move is stretched into frames that all have its value.
pub proof fn a_pause_is_stretched(phrase: Phrase, beat: Beat, span: Span, drawn: Int, offset: Int) {
  require phrase.fits(beat.frames) and beat.pace == :drift and span.suits(beat)
  require 0 <= drawn < beat.frames and 0 <= offset <= span.playing
  require drawn * span.playing / beat.frames <= offset <= (drawn + 1) * span.playing / beat.frames
  require every move in phrase.moves { move.end <= drawn or drawn < move.start }
  claim if phrase.value_in(beat, span, offset) returns value {
    identical(value, phrase.value_at(drawn))
  }

  count = phrase.moves.find_where(move => drawn < move.start) else phrase.moves.size
  after_moves(phrase, beat.frames, count, drawn)
  if phrase.stretched(beat.frames, span.playing) returns longer {
    stretching_keeps_order(phrase.frame_after(count), drawn, beat.frames, span.playing)
    if count < phrase.moves.size {
      stretching_keeps_order(drawn + 1, phrase.moves[count].start, beat.frames, span.playing)
    }

    after_moves(longer, span.playing, count, offset)
  }
}
