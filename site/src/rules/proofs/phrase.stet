part of phrase

pub proof fn stretching_keeps_order(earlier: Int, later: Int, drawn: Int, frames: Int) {
  require 0 <= earlier <= later and drawn > 0 and frames >= 0
  claim earlier * frames / drawn <= later * frames / drawn
  claim if earlier < later and frames >= drawn { earlier * frames / drawn < later * frames / drawn }
}

// What a phrase shows between the end of one move and the end of the next.
pub proof fn after_moves(phrase: Phrase, frames: Int, count: Int, offset: Int) {
  require phrase.fits(frames) and 0 <= count <= phrase.moves.size
  require phrase.frame_after(count) <= offset <= Int.max_value()
  require count == phrase.moves.size or offset < phrase.moves[count].end
  claim if count < phrase.moves.size and phrase.moves[count].start < offset {
    identical(phrase.value_at(offset), phrase.moves[count].value_at(offset))
  } else {
    identical(phrase.value_at(offset), F64(phrase.value_after(count)))
  }
}

pub proof fn no_move_no_change(phrase: Phrase, frames: Int, start: Int, end: Int) {
  require phrase.fits(frames) and 0 <= start <= end <= Int.max_value()
  require every move in phrase.moves { move.end <= start or end <= move.start }
  claim identical(phrase.value_at(start), phrase.value_at(end))
}
