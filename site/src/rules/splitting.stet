// Cuts a part in two, and leaves the original playing as it did.
import ./cutting { CannotCut, Leg }
import ./template { Part, Template }
import ./timing { Length, Limit }

pub fn can_split(template: Template, frame: Int) -> Bool {
  template.start_of(template.part_at(frame)) < frame < template.frames()
}

pub fn split_part(edit template: Template, frame: Int) fails CannotCut {
  claim if fails { identical(template, old template) }

  if not can_split(template, frame) { return }
  index = template.part_at(frame)
  offset = frame - template.start_of(index)
  var layers = copy template.layers
  for edit layer in layers {
    for property in layer.animated() {
      if Leg.at(template, layer.track(property), frame) is some(leg) and leg.moves() {
        layer.tracks[property] = leg.cut(template, layer, property, frame)
      }
    }
  }

  template.layers = layers
  whole = template.parts[index]
  limits = whole.longest.map(limit => divide_limit(limit, whole.frames, offset))
  template.parts.insert(index + 1, Part {
    ..whole,
    name: "{whole.name} 2",
    frames: whole.frames - offset,
    longest: limits.map(it => it.1),
  })

  template.parts[index].frames = offset
  template.parts[index].longest = limits.map(it => it.0)
}

// The limits of a part's halves, the first of which has `offset` of its `frames`.
fn divide_limit(limit: Limit, frames: Length, offset: Int) -> (Limit, Limit) {
  require 0 < offset < frames
  claim result.0 == limit * offset / frames and result.0 + result.1 == limit

  // If the whole had room to play as it was drawn, so has each half.
  claim if limit >= frames { result.0 >= offset and result.1 >= frames - offset }

  first = Int(i128(limit) * offset / frames)
  (first, limit - first)
}
