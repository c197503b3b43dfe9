import ./layer { Property }
import ./model { shots }
import ./presets { Preset }
import ./rig { Rig }
import ./samples { Edit, edited }
import ./template { Template }
import ./track { Ease, Value }

fn values(template: Template, id: Int, property: Property, frames: [Int]) -> List<Value> {
  layer = template.layer(id) else panic("the template has this layer")
  frames.map(frame => template.value_at(layer, property, frame))
}

test "Newsroom's underline doesn't stall where it's split" {
  var template = Preset.newsroom.template()
  template.split_at(32)
  expect template.parts.size == 5 and values(template, 5, :wipe, [31, 32, 33]) == [41, 47, 53]
}

test "Podcast's badge still overshoots once it's split" {
  var template = Preset.podcast.template()
  template.split_at(3)
  expect template.parts.size == 4 and values(template, 6, :scale, [3, 6]) == [92, 111]
}

// Every property of every layer, in each frame of the original.
fn played(template: Template) -> List<F64> {
  shots(template, Rig(template).as_drawn())
    .flat_map(shot => shot.poses)
    .flat_map(it => [it.x, it.y, it.wipe, it.scale, it.rotation, it.opacity])
}

fn furthest_apart(one: [F64], other: [F64]) -> F64 {
  expect one.size == other.size
  List.filled_by(one.size, index => (one[index] - other[index]).abs()).max() else 0.0
}

// Rounding mustn't build up, so each split is compared with the start as well as with the last.
fn expect_splits_change_nothing(take template: Template, frames: [Int]) {
  original = played(template)
  for frame in frames {
    before = played(template)
    template.split_at(frame)
    after = played(template)
    expect furthest_apart(after, before) <= 1.0 and furthest_apart(after, original) <= 1.0
  }
}

type Frames = List<u8> where it.size <= 6

test "no splits change how any original plays" (edits: List<Edit>, frames: Frames) {
  template = edited(edits)
  expect_splits_change_nothing(template, frames.map(frame => frame % template.frames()))
}

test "nor do splits all along one move, however small or large" (
  property: Property,
  ease: Ease,
  from: i8,
  distance: i8,
  frames: Frames,
) {
  times = each(1, 39)
  ends =
    [Int(from), Int(from) + distance].map(it => (it * times).clamp(property.least, property.most))
  var template = edited([])
  template.layers[2] = template.layers[2].moving(property, (10, ends[0]), (24, ends[1]), ease)
  expect_splits_change_nothing(template, frames.map(frame => 11 + frame % 13))
}

test "a preset can be split at every frame, and plays as it did" {
  template = each(Preset.newsroom, Preset.documentary, Preset.podcast).template()
  stride = each(1, 7, template.frames() - 1)
  frames = List.filled_by(template.frames(), index => index * stride % template.frames())
  expect_splits_change_nothing(template, frames)
}
