fn keyed_at(frames: [Int]) -> Track {
  Track { keys: frames.map(frame => Keyframe { frame, value: frame * 10 }) }
}

fn Track.frames(self) -> List<Int> { @keys.map(key => key.frame) }

test "every ease starts at 0 and ends at 1" (ease: Ease) {
  expect ease.curve().progress(0.0) == 0.0 and ease.curve().progress(1.0) == 1.0
}

expect Ease.ease_in.curve().progress(0.5) == 0.125
expect Ease.ease_out.curve().progress(0.5) == 0.875
expect Ease.overshoot.curve().progress(0.6) > 1.0

test "a keyframe goes in order, and replaces one on its frame" {
  var track = keyed_at([0, 10])
  track.put(Keyframe { frame: 5, value: 1 })
  track.put(Keyframe { frame: 10, value: 2 })
  expect track.keys.map(key => (key.frame, key.value)) == [(0, 0), (5, 1), (10, 2)]
}

test "removing the only keyframe keeps its value" {
  var track = keyed_at([7])
  track.remove(7)
  expect track == Track { still: 70 }
}

test "a keyframe can't slide onto or past its neighbors" {
  var track = keyed_at([2, 5, 9])
  expect track.slide(5, 40) == 8
  expect track.slide(8, 0) == 3
  expect track.slide(2, -4) == 0
  expect track.frames() == [0, 3, 9]
}

test "resizing a part spreads its keyframes and moves the later ones" {
  var track = keyed_at([0, 10, 15, 20, 26])
  track.respace(10, 10, 30)
  expect track.frames() == [0, 10, 25, 40, 46]
}

test "shrinking a part loses no keyframe" {
  var track = keyed_at([0, 1, 2, 19, 20])
  track.respace(0, 20, 4)
  expect track.frames() == [0, 1, 2, 3, 4]
}

test "cutting a part out closes the gap" {
  var track = keyed_at([0, 10, 15, 20, 26])
  track.cut_out(10, 10)
  expect track.frames() == [0, 10, 16]
}

test "cutting a part out keeps the move that began at its end" {
  var track = keyed_at([20, 26])
  track.cut_out(10, 10)
  expect track.keys.map(key => (key.frame, key.value)) == [(10, 200), (16, 260)]
}
