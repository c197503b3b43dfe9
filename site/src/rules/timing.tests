const entrance = Beat { pace: :fixed, frames: 20 }
const hold = Beat { pace: :hold, frames: 10 }
const drift = Beat { pace: :drift, frames: 10 }
const pulse = Beat { pace: :cycle, frames: 30 }
const exit = Beat { pace: :fixed, frames: 15 }

// Writes each span as its playing frames, and any held ones after a plus.
fn laid_out(beats: [Beat], duration: Int) -> Text {
  spans = lay_out(beats, duration) else return "refused"
  spans.map(it => if it.held > 0 { "{it.playing}+{it.held}" } else { "{it.playing}" }).join(" ")
}

test "a caption as long as the original is the original" {
  expect laid_out([entrance, hold, drift, pulse, exit], 85) == "20 10 10 30 15"
}

test "extra frames are shared in proportion, and only whole cycles play" {
  expect laid_out([entrance, hold, pulse, exit], 175) == "20 35 90+15 15"
  expect laid_out([entrance, pulse, exit], 94) == "20 30+29 15"
  expect laid_out([entrance, pulse, exit], 95) == "20 60 15"
}

test "a short caption loses its holds before its last cycle" {
  expect laid_out([entrance, hold, pulse, exit], 68) == "20 3 30 15"
  expect laid_out([entrance, hold, pulse, exit], 64) == "20 0 0+29 15"
  expect laid_out([entrance, hold, pulse, exit], 35) == "20 0 0 15"
}

test "a caption is refused sooner than sped up" {
  expect laid_out([entrance, hold, exit], 34) == "refused"
  expect laid_out([entrance, drift, exit], 44) == "refused"
  expect laid_out([entrance, drift, exit], 45) == "20 10 15"
}

test "a template that's all fixed has just one length" {
  expect laid_out([entrance, exit], 35) == "20 15"
  expect laid_out([entrance, exit], 36) == "refused"
}

test "a fixed part between two flexible ones is neither entrance nor exit" {
  beats = [entrance, entrance, hold, exit, pulse, exit]
  expect entrance_and_exit(beats) == 55
  expect [0, 1, 2, 3, 4, 5].filter(index => is_in_middle(beats, index)) == [2, 3, 4]
  expect entrance_and_exit([entrance, exit]) == 35 and entrance_and_exit([hold]) == 0
}
