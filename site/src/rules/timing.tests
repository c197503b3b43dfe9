const entrance = Beat { pace: :fixed, frames: 20 }
const hold = Beat { pace: :hold, frames: 10 }
const drift = Beat { pace: :drift, frames: 10 }
const pulse = Beat { pace: :cycle, frames: 30 }
const exit = Beat { pace: :fixed, frames: 15 }

// Writes each span as its playing frames, and any held ones after a plus.
fn laid_out(beats: [Beat], duration: Int) -> Text {
  spans = lay_out(beats, duration) else return "refused"
  spans.map(it => if it.held > 0 { "{it.playing}+{it.held}" } else { "{it.playing}" }).join(" ")
}

test "a caption as long as the original is the original" {
  expect laid_out([entrance, hold, drift, pulse, exit], 85) == "20 10 10 30 15"
}

test "extra frames are shared in proportion, and only whole cycles play" {
  expect laid_out([entrance, hold, pulse, exit], 175) == "20 35 90+15 15"
  expect laid_out([entrance, pulse, exit], 94) == "20 30+29 15"
  expect laid_out([entrance, pulse, exit], 95) == "20 60 15"
}

test "a short caption loses its holds before its last cycle" {
  expect laid_out([entrance, hold, pulse, exit], 68) == "20 3 30 15"
  expect laid_out([entrance, hold, pulse, exit], 64) == "20 0 0+29 15"
  expect laid_out([entrance, hold, pulse, exit], 35) == "20 0 0 15"
}

test "a caption is refused sooner than sped up" {
  expect laid_out([entrance, hold, exit], 34) == "refused"
  expect laid_out([entrance, drift, exit], 44) == "refused"
  expect laid_out([entrance, drift, exit], 45) == "20 10 15"
}

test "a template that's all fixed has just one length" {
  expect laid_out([entrance, exit], 35) == "20 15"
  expect laid_out([entrance, exit], 36) == "refused"
}

test "a fixed part between two flexible ones is neither entrance nor exit" {
  beats = [entrance, entrance, hold, exit, pulse, exit]
  expect entrance_and_exit(beats) == 55
  expect [0, 1, 2, 3, 4, 5].filter(index => is_in_middle(beats, index)) == [2, 3, 4]
  expect entrance_and_exit([entrance, exit]) == 35 and entrance_and_exit([hold]) == 0
}

fn Beat.up_to(self, limit: Limit) -> Beat { Beat { ..self, longest: limit } }

test "what a limit holds back is shared afresh, until no part is over" {
  ends = Beat { pace: :fixed, frames: 10 }
  pace = each(Pace.hold, Pace.drift)
  (a, b, c) = (Beat { pace, frames: 10 }, Beat { pace, frames: 20 }, Beat { pace, frames: 30 })
  expect laid_out([ends, a, b, c, ends], 170) == "10 25 50 75 10"
  expect laid_out([ends, a.up_to(15), b, c, ends], 170) == "10 15 54 81 10"
  expect laid_out([ends, a.up_to(15), b.up_to(50), c, ends], 170) == "10 15 50 85 10"
}

test "a caption is refused sooner than stretched past its limits" {
  beats = [entrance, drift.up_to(15), hold.up_to(40), exit]
  expect laid_out(beats, 90) == "20 15 40 15" and longest(beats) == 90
  expect laid_out(beats, 91) == "refused"
}

test "a hold keeps to a limit under its length, even in a short caption" {
  expect laid_out([entrance, hold.up_to(2), pulse, exit], 70) == "20 2 30+3 15"
  expect laid_out([entrance, hold.up_to(0), hold, exit], 41) == "20 0 6 15"
}

test "a limit may be any number of frames" {
  vast = drift.up_to(Int.max_value())
  expect laid_out([vast, vast, drift.up_to(10)], 36_000) == "17995 17995 10"
}

// README.md's way of sharing, on just the parts whose indexes are `among`.
fn usual_shares(beats: [Beat], among: [Int], frames: Int) -> Map<Int, Int> {
  (holds, cycles) =
    (among.filter(i => beats[i].pace == :hold), among.filter(i => beats[i].pace == :cycle))
  drawn = among.sum(i => beats[i].frames)
  var shares = Map<Int, Int>(), takers = among.filter(i => beats[i].pace != :fixed)
  for i in among { shares[i] = beats[i].frames }
  if frames < drawn {
    takers = if frames < drawn - holds.sum(i => beats[i].frames) { cycles } else { holds }
    for i in holds + takers { shares[i] = 0 }
  }

  for at, i in takers {
    spare = frames - shares.values().sum()
    shares[i] += spare * beats[i].frames / takers[at..].sum(it => beats[it].frames)
  }

  shares
}

// Returns none if the parts can't add up to the duration.
fn limited_shares(beats: [Beat], duration: Int) -> List<Int>? {
  var given = List.filled(beats.size, 0), among = List.filled_by(beats.size, i => i)
  var rest = duration
  loop {
    for i, frames in usual_shares(beats, among, rest) { given[i] = frames }
    over = among.filter(i => beats[i].longest is some(limit) and given[i] > limit)
    if over.is_empty() {
      return if given.sum() == duration { given } else { none }
    }

    for i in over {
      given[i] = beats[i].longest else panic("it's over its limit")
      rest -= given[i]
    }

    among.retain(i => not over.has(i))
  }
}

data Drawn { pace: Pace, frames: u8, limit: u8? }

test "frames are shared as a plain model shares them" (parts: List<Drawn>, extra: u8) {
  beats = parts.map(part => {
    beat = Beat { pace: part.pace, frames: 1 + part.frames % 30 }
    match (part.pace, part.limit) {
      (:hold, some(limit)) => beat.up_to(limit % 60)
      (:drift, some(limit)) => beat.up_to(beat.frames + limit % 30)
      else => beat
    }
  })

  for duration in shortest(beats) + extra % 7..shortest(beats) + 400 by 7 {
    expect lay_out(beats, duration).map(spans => spans.map(span => span.frames()))
      == limited_shares(beats, duration)
  }
}
