import ./samples { linear }

fn Phrase.played(self, beat: Beat, span: Span) -> Text {
  List.filled_by(span.frames(), offset => @value_in(beat, span, offset).to_fixed(0)).join(" ")
}

test "a move waits for the part that it ends in" {
  fade = linear([(0, 0), (4, 100), (24, 0)])
  expect Phrase.of(fade, 4, 16) == Phrase { opening: 100, moves: [] }
  exit = Phrase.of(fade, 20, 4)
  expect exit.played(Beat { pace: :fixed, frames: 4 }, Span { playing: 4 }) == "100 75 50 25"
}

test "before its first keyframe, a property has that keyframe's value" {
  expect Phrase.of(linear([(6, 40), (8, 0)]), 0, 4) == Phrase { opening: 40, moves: [] }
}

test "a stretched part spreads its pauses and its moves alike" {
  rise = Phrase.of(linear([(1, 0), (3, 80)]), 0, 4)
  expect rise.played(Beat { pace: :drift, frames: 4 }, Span { playing: 8 })
    == "0 0 0 20 40 60 80 80"
}

test "a cycle repeats whole, and then holds the pose that it ends in" {
  spin = Phrase.of(linear([(0, 0), (3, 90)]), 0, 3)
  cycle = Beat { pace: :cycle, frames: 3 }
  expect spin.played(cycle, Span { playing: 6, held: 2 }) == "0 30 60 0 30 60 90 90"
  expect spin.played(cycle, Span { playing: 0, held: 2 }) == "90 90"
}
