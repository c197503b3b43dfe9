// A slow, plain version of README.md's rules for what a caption shows, when it can be read and
// whether it fits. It works from the template's own keyframes, and uses no rig, phrase or still.
import ./geometry { Footprint }
import ./layer { Content, Layer, Property }
import ./rig { Pose }
import ./template { Template, Words }
import ./timing { Span }
import ./track { Track }

// One frame of a caption. `poses` and `is_moving` have an item for each layer.
pub data Shot { poses: List<Pose>, is_moving: List<Bool>, is_in_middle: Bool, is_fixed: Bool }

// A part that was drawn from `start` to `end` is played in `frames`, and has got to `offset`.
data Position { start: Int, end: Int, frames: Int, offset: Int }

pub fn shots(template: Template, spans: [Span]) -> List<Shot> {
  var found = List<Shot>(), start = 0
  for index, part in template.parts {
    is_entrance = template.parts[..index + 1].all(it => it.kind == :fixed)
    is_exit = template.parts[index..].all(it => it.kind == :fixed)
    span = spans[index]
    frames = if part.kind == :stretch { span.playing } else { Int(part.frames) }
    for frame in 0..span.playing + span.held {
      offset = if frame < span.playing { frame % frames } else { frames }
      position = Position { start, end: start + part.frames, frames, offset }
      found.push(Shot {
        poses: template.layers.map(layer => pose(layer, position)),
        is_moving: template.layers.map(
          layer => layer.tracks.any((_, it) => follow(it, position).1)
        ),
        is_in_middle: not is_entrance and not is_exit,
        is_fixed: part.kind == :fixed,
      })
    }

    start += part.frames
  }

  found
}

fn pose(layer: Layer, position: Position) -> Pose {
  values = Property.all.map(property => follow(layer.track(property), position).0)
  limited_pose(values)
}

// `values` are in the order of `Property.all`. The limits are those that README.md gives a player.
pub fn limited_pose(values: [F64]) -> Pose {
  Pose {
    x: values[0],
    y: values[1],
    wipe: values[2].clamp(0.0, 100.0),
    scale: max(values[3], 0.0),
    rotation: values[4],
    opacity: values[5].clamp(0.0, 100.0),
  }
}

// Returns the track's value, and whether it's on its way to another.
fn follow(track: Track, position: Position) -> (F64, Bool) {
  var value: Int = track.keys.first()?.value else track.still, departure = 0
  for key in track.keys {
    if key.frame > position.end { break }
    arrival = max(key.frame - position.start, 0) * position.frames / (position.end - position.start)
    if position.offset < arrival {
      time = F64(position.offset - departure) / F64(arrival - departure)
      if key.value == value { return (F64(value), false) }
      return (F64(value) + F64(key.value - value) * key.curve_from(value).progress(time), true)
    }

    (value, departure) = (key.value, arrival)
  }

  (F64(value), false)
}

pub fn Shot.can_be_read(self, layers: [Layer], words: Words) -> Bool {
  @is_in_middle and @shows(layers, words, may_move: false)
}

// Whether overflow counts in this frame of a caption.
pub fn Shot.is_judged(self, layers: [Layer], words: Words) -> Bool {
  @is_in_middle and @shows(layers, words, may_move: not @is_fixed)
}

fn Shot.shows(self, layers: [Layer], words: Words, may_move: Bool) -> Bool {
  @is_clear(layers, :name_text, may_move)
    and (words.role.is_empty() or @is_clear(layers, :role_text, may_move))
}

fn Shot.is_clear(self, layers: [Layer], content: Content, may_move: Bool) -> Bool {
  for index, pose in @poses {
    is_legible = pose.wipe == 100.0 and pose.opacity >= 50.0 and pose.scale >= 50.0
    if layers[index].content == content and is_legible and (may_move or not @is_moving[index]) {
      return true
    }
  }

  layers.all(layer => layer.content != content)
}

// The most pixels by which anything leaves the middle 90% of the picture, or its background.
pub fn Shot.overhang(self, layers: [Layer], footprints: [Footprint]) -> F64 {
  title_safe = [(1920.0 * 0.05, 1080.0 * 0.05), (1920.0 * 0.95, 1080.0 * 0.95)]
  var furthest = 0.0
  for index, layer in layers {
    pose = @poses[index]
    if layer.content == :box and layer.fits == :nothing and layer.follows == :nothing { continue }
    if footprints[index].width == 0 or [pose.opacity, pose.wipe, pose.scale].has(0.0) { continue }
    own = corners(layer, footprints[index], pose)
    furthest = max(furthest, beyond(own, title_safe, 0.0))
    for behind, other in layers {
      if other.id != layer.background { continue }
      outer = corners(other, footprints[behind], @poses[behind])
      furthest = max(furthest, beyond(own, outer, @poses[behind].rotation))
    }
  }

  furthest
}

pub fn corners(layer: Layer, footprint: Footprint, pose: Pose) -> List<(F64, F64)> {
  angle = pose.rotation.to_radians()
  [(0.0, -0.5), (1.0, -0.5), (0.0, 0.5), (1.0, 0.5)].map(((across, down)) => {
    x = (across - layer.anchor.share) * F64(footprint.width) * pose.wipe / 100.0 * pose.scale
      / 100.0
    y = down * F64(layer.height) * pose.scale / 100.0
    (turned_x, turned_y) = (x * angle.cos() - y * angle.sin(), x * angle.sin() + y * angle.cos())
    (F64(footprint.x) + pose.x + turned_x, F64(footprint.y) + pose.y + turned_y)
  })
}

// How far `inner` reaches past any side of `outer`, which is a rectangle that's turned this far.
pub fn beyond(inner: [(F64, F64)], outer: [(F64, F64)], rotation: F64) -> F64 {
  var furthest = 0.0
  for side in [0.0, 90.0, 180.0, 270.0] {
    angle = (rotation + side).to_radians()
    direction = (angle.cos(), angle.sin())
    furthest = max(furthest, reach(inner, direction) - reach(outer, direction))
  }

  furthest
}

fn reach(points: [(F64, F64)], direction: (F64, F64)) -> F64 {
  distances = points.map(((x, y)) => x * direction.0 + y * direction.1)
  distances.max() else panic("a shape has corners")
}
