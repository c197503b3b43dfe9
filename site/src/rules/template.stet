// The one caption that the designer animates, and the edits that she can make to it.
import colors
import ./layer { Content, Layer, Property }
import ./phrase { Phrase }
import ./rate { Rate }
import ./timecode { Counting, counting_for }
import ./timing { Length, Limit, longest_part }
import ./track { Keyframe, Track, Value }

pub table Kind | label: Str    | meaning: Str {
  fixed        | "Fixed"       | "Lasts the same number of frames in every caption."
  stretch      | "Stretchable" | "Fills spare time. Its moves may slow down, but never speed up."
  repeat       | "Repeating"   | "Plays as many whole cycles as fit, and then holds still."
}

// For a repeating part, `frames` is one cycle. `longest` is kept, but does nothing, unless the part
// is stretchable.
pub data Part { name: Text, kind: Kind, frames: Length, longest: Limit? = none }

pub data Words { name: Text, role: Text }

pub fn Words.text_for(self, content: Content) -> Str {
  match content {
    :name_text => @name
    :role_text => @role
    :box => ""
  }
}

pub type ReadingSpeed = Int where 1 <= it <= 100, "Enter from 1 to 100 characters a second."

pub data Template {
  parts: List<Part>,
  // The front layer comes first.
  layers: List<Layer>,
  sample: Words,
  // The point in the picture that the layers' X and Y count from.
  origin_x: Value,
  origin_y: Value,
  font: Text = "Arial",
  rate: Rate = :fps_25,
  reading_speed: ReadingSpeed = 15,
  // This is kept, but does nothing, at a rate that has no drop-frame.
  is_drop_frame: Bool = false,
} where parts.size >= 1

pub fn Template.counting(self) -> Counting { counting_for(@rate, @is_drop_frame) }

// The frame at which the part with this index begins.
pub fn Template.start_of(self, index: Int) -> Int { @parts[..index].sum(part => part.frames) }

pub fn Template.frames(self) -> Int { @start_of(@parts.size) }

// The index of the part that a frame is in. The very end counts as in the last part.
pub fn Template.part_at(self, frame: Int) -> Int {
  var end = 0
  for index, part in @parts {
    end += part.frames
    if frame < end { return index }
  }

  @parts.size - 1
}

// The editor keeps these true, but a file may have been changed by hand.
pub fn Template.is_sound(self) -> Bool {
  Set.of(@layers.map(layer => layer.id)).size == @layers.size
    and @layers.all(
      layer => layer.tracks.all((_, track) => track.keys.all(key => 0 <= key.frame <= @frames()))
    )
}

pub fn Template.phrase(self, layer: Layer, property: Property, index: Int) -> Phrase {
  Phrase.of(layer.track(property), @start_of(index), @parts[index].frames)
}

// A property's value at a frame of the original, to the nearest whole number.
pub fn Template.value_at(self, layer: Layer, property: Property, frame: Int) -> Value {
  index = @part_at(frame)
  value = @phrase(layer, property, index).value_at(frame - @start_of(index))
  value.round().to_int_clamped(property.least, property.most)
}

pub fn Template.layer(self, id: Int) -> Layer? { @layers.first_where(layer => layer.id == id) }

pub fn Template.change_layer(edit self, id: Int, change: fn(edit Layer)) {
  if edit @layers.first_where(layer => layer.id == id) is some(found) { change(edit found) }
}

pub fn Template.change_track(edit self, id: Int, property: Property, change: fn(edit Track)) {
  @change_layer(id, layer => layer.change_track(property, change))
}

// An animated property gets a keyframe at this frame, and any other simply takes the value.
pub fn Template.set_value(edit self, id: Int, property: Property, frame: Int, wanted: Int) {
  value = wanted.clamp(property.least, property.most)
  @change_track(id, property, track => {
    if track.is_animated() {
      piece = track.key_at(frame)?.piece
      track.put(Keyframe { frame, value, ease: track.ease_at(frame), piece })
    } else {
      track.still = value
    }
  })
}

// Returns the frame that the keyframe ends up on.
pub fn Template.slide_key(edit self, id: Int, property: Property, from: Int, to: Int) -> Int {
  var landed = min(to, @frames())
  @change_track(id, property, track => landed = track.slide(from, landed))
  landed
}

// A part keeps a frame for each keyframe of its busiest track, so resizing never loses one.
pub fn Template.resize_part(edit self, index: Int, wanted: Int) {
  (start, old_frames) = (@start_of(index), @parts[index].frames)
  var frames = wanted.clamp(1, longest_part)
  for layer in @layers {
    for _, track in layer.tracks { frames = max(frames, track.keys_in(start, old_frames).size) }
  }

  for edit layer in @layers {
    for _, edit track in layer.tracks { track.respace(start, old_frames, frames) }
  }

  @parts[index].frames = frames
}

// The only part can't be removed.
pub fn Template.remove_part(edit self, index: Int) {
  if @parts.size == 1 { return }
  (start, frames) = (@start_of(index), @parts[index].frames)
  for edit layer in @layers {
    for _, edit track in layer.tracks { track.cut_out(start, frames) }
  }

  _ = @parts.remove(index)
}

pub fn Template.unused_layer_id(self) -> Int {
  var id = 1
  while @layers.any(layer => layer.id == id) { id += 1 }
  id
}

pub fn Template.add_layer(edit self, content: Content) {
  plain = Layer {
    id: @unused_layer_id(),
    name: content.label,
    content,
    color: colors.rgb(255, 255, 255),
    height: 48,
  }

  @layers.insert(0, if content == :box { Layer { ..plain, width: 160 } } else { plain })

  // It starts above the caption, where it can be seen and picked up.
  @set_value(plain.id, :y, 0, -120)
}

pub fn Template.duplicate_layer(edit self, id: Int) {
  at = @layers.find_where(layer => layer.id == id) else return
  @layers.insert(at, Layer {
    ..@layers[at],
    id: @unused_layer_id(),
    name: "{@layers[at].name} copy",
  })
}

pub fn Template.remove_layer(edit self, id: Int) {
  @layers.retain(layer => layer.id != id)
  for edit layer in @layers {
    if layer.background == id { layer.background = none }
  }
}
