import ./layer { Property }
import ./model { shots }
import ./presets { Preset }
import ./rig { Rig }
import ./samples { Edit, edited, plain }
import ./track { Ease, Value }

fn values(template: Template, id: Int, property: Property, frames: [Int]) -> List<Value> {
  layer = template.layer(id) else panic("the template has this layer")
  frames.map(frame => template.value_at(layer, property, frame))
}

test "Newsroom's underline doesn't stall where it's split" {
  var template = Preset.newsroom.template()
  split_part(edit template, 32)
  expect template.parts.size == 5 and values(template, 5, :wipe, [31, 32, 33]) == [41, 47, 53]
}

test "Podcast's badge still overshoots once it's split" {
  var template = Preset.podcast.template()
  split_part(edit template, 3)
  expect template.parts.size == 4 and values(template, 6, :scale, [3, 6]) == [92, 111]
}

// Every property of every layer, in each frame of the original.
pub fn played(template: Template) -> List<F64> {
  shots(template, Rig(template).as_drawn())
    .flat_map(shot => shot.poses)
    .flat_map(it => [it.x, it.y, it.wipe, it.scale, it.rotation, it.opacity])
}

pub fn furthest_apart(one: [F64], other: [F64]) -> F64 {
  expect one.size == other.size
  List.filled_by(one.size, index => (one[index] - other[index]).abs()).max() else 0.0
}

// Rounding mustn't build up, so each split is compared with the start as well as with the last.
// Returns the frames at which a split was refused.
pub fn expect_splits_change_nothing(take template: Template, frames: [Int]) -> List<Int> {
  var refused = List<Int>()
  original = played(template)
  for frame in frames {
    before = played(template)
    _ = split_part(edit template, frame) catch _ { refused.push(frame) }
    after = played(template)
    expect furthest_apart(after, before) <= 1.0 and furthest_apart(after, original) <= 1.0
  }

  refused
}

pub type Frames = List<u8> where it.size <= 6

test "no splits change how any original plays" (edits: List<Edit>, frames: Frames) {
  template = edited(edits)
  _ = expect_splits_change_nothing(template, frames.map(frame => frame % template.frames()))
}

test "nor do splits all along one move, however small or large" (
  property: Property,
  ease: Ease,
  from: i8,
  distance: i8,
  frames: Frames,
) {
  times = each(1, 39)
  ends =
    [Int(from), Int(from) + distance].map(it => (it * times).clamp(property.least, property.most))
  var template = edited([])
  template.layers[2] = template.layers[2].moving(property, (10, ends[0]), (24, ends[1]), ease)
  refused = expect_splits_change_nothing(template, frames.map(frame => 11 + frame % 13))
  expect refused.is_empty() or ease is :overshoot | :wind_up
}

test "a preset can be split at every frame, and plays as it did" {
  template = each(Preset.newsroom, Preset.documentary, Preset.podcast).template()
  stride = each(1, 7, template.frames() - 1)
  frames = List.filled_by(template.frames(), index => index * stride % template.frames())
  expect expect_splits_change_nothing(template, frames) == []
}

// The plate moves from frame 10 to 24. An overshoot passes the value that it ends on at frame 15.
pub fn with_move(property: Property, from: Value, to: Value, ease: Ease) -> Template {
  var template = plain()
  template.layers[2] = template.layers[2].moving(property, (10, from), (24, to), ease)
  template
}

test "a split that no keyframe could keep is refused" {
  var template = with_move(:x, 0, 100, :overshoot)
  expect split_part(edit template, 15) fails CannotCut {
    layer: "Plate",
    property: :x,
    cause: :there_and_back,
  }

  template = with_move(:rotation, 0, 9999, :overshoot)
  expect split_part(edit template, 18) fails CannotCut {
    layer: "Plate",
    property: :rotation,
    cause: :too_large,
  }
}

test "an overshoot that can't be seen is no obstacle" {
  template =
    with_move(each(Property.opacity, Property.wipe), 0, 100, each(Ease.overshoot, :wind_up))
  expect expect_splits_change_nothing(template, [each(11..24)]) == []
}

test "a half keeps its shape when a value is changed, and its swing doesn't grow" {
  var template = Preset.newsroom.template()
  split_part(edit template, 32)
  template.set_value(5, :wipe, 32, 94)
  expect values(template, 5, :wipe, [31, 32]) == [2 * 41, 2 * 47]

  // The badge's second half went from 92% to 100% by way of 111%, with a handle 29 past its
  // end. At frame 8 it now has 200 + 3 × (2/7)² × 5/7 × 29 - (2/7)³ × 108.
  template = Preset.podcast.template()
  split_part(edit template, 3)
  template.set_value(6, :scale, 10, 200)
  expect values(template, 6, :scale, List.filled_by(11, frame => frame)).max() == 203
}

test "a limit is divided in proportion, whatever kind of part has it" {
  (limit, wanted) = each(
    (some(40), [some(17), some(23)]),
    (some(25), [some(11), some(14)]),
    (some(2), [some(0), some(2)]),
    (
      some(9_000_000_000_000_000_000),
      [some(3_960_000_000_000_000_000), some(5_040_000_000_000_000_000)],
    ),
    (none, [none, none]),
  )
  var template = Preset.newsroom.template()
  template.parts[1].kind = each(:stretch, :fixed, :repeat)
  template.parts[1].longest = limit
  split_part(edit template, 31)
  expect template.parts.map(part => part.longest) == [none, wanted[0], wanted[1], none, none]
}
