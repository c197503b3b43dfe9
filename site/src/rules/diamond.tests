import ./samples { Edit, edited, plate_id }
import ./splitting {
  Frames, expect_splits_change_nothing, furthest_apart, played, split_part, with_move,
}
import ./track { Ease }

// Presses a diamond, and returns false if that's refused.
fn press(edit template: Template, id: Int, property: Property, frame: Int) -> Bool {
  if has_key(template, id, property, frame) {
    remove_key(edit template, id, property, frame)
  } else {
    add_key(edit template, id, property, frame) catch _ { return false }
  }

  true
}

test "no new keyframes change how any original plays, and a second press takes each back" (
  edits: List<Edit>,
  pick: u8,
  frames: Frames,
) {
  var template = edited(edits)
  tracks = template.layers.flat_map(layer => layer.animated().map(it => (layer.id, it)))
  if tracks.is_empty() { return }
  (id, property) = tracks[pick % tracks.size]
  original = played(template)
  for frame in frames.map(it => it % (template.frames() + 1)) {
    if has_key(template, id, property, frame) { continue }
    before = played(template)
    if not press(edit template, id, property, frame) { continue }
    after = played(template)
    expect has_key(template, id, property, frame)
    expect furthest_apart(after, before) <= 1.0 and furthest_apart(after, original) <= 1.0
    var undone = copy template
    expect press(edit undone, id, property, frame) and not has_key(undone, id, property, frame)
    expect furthest_apart(played(undone), before) < 0.000001
  }
}

fn has_key(template: Template, id: Int, property: Property, frame: Int) -> Bool {
  template.layer(id)?.track(property).key_at(frame) is not none
}

test "keyframes along one move are refused just where splits are, and go again in any order" (
  property: Property,
  ease: Ease,
  from: i8,
  distance: i8,
  frames: Frames,
) {
  times = each(1, 39)
  ends =
    [Int(from), Int(from) + distance].map(it => (it * times).clamp(property.least, property.most))
  original = with_move(property, ends[0], ends[1], ease)
  var keyed = copy original, split = copy original, added = List<Int>()
  for frame in frames.map(it => 11 + Int(it) % 13) {
    if added.has(frame) { continue }
    refused = expect_splits_change_nothing(split, [frame])
    expect press(edit keyed, plate_id, property, frame) == refused.is_empty()
    if refused.is_empty() {
      split_part(edit split, frame)
      added.push(frame)
    }

    expect furthest_apart(played(keyed), played(split)) < 0.000001
  }

  for frame in added { expect press(edit keyed, plate_id, property, frame) }
  expect keyed == original
}

test "a move gets its ease back when a new keyframe goes, even one that was changed or moved" {
  original = with_move(:x, 0, 100, :smooth)
  var template = copy original
  add_key(edit template, plate_id, :x, 14)
  template.set_value(plate_id, :x, 14, each(20, 90))
  remove_key(edit template, plate_id, :x, template.slide_key(plate_id, :x, 14, each(14, 20)))
  expect template == original
}

test "removing the keyframe between two parts leaves the second's piece of the curve" {
  var template = with_move(:x, 0, 100, :smooth)
  split_part(edit template, 14)
  arrival = template.layers[2].track(:x).key_at(24)
  remove_key(edit template, plate_id, :x, 14)
  expect arrival?.piece is not none and template.layers[2].track(:x).key_at(24) == arrival
}

test "a move comes back whole though a piece of it was rounded flat, or was a whole ease itself" {
  (to, frames) = each((1, [18, 19]), (2, [11, 17]))
  original = with_move(:y, 0, to, :linear)
  var template = copy original
  for frame in frames[..] + frames { expect press(edit template, plate_id, :y, frame) }
  expect template == original
}
