// A small template whose numbers are easy to work out by hand.
import colors
import ./caption { Caption }
import ./geometry { Measured, TextWidth }
import ./layer { Anchor, Content, Layer, Property }
import ./rig { Rig }
import ./splitting { split_part }
import ./template { Kind, Part, Template, Words }
import ./track { Ease, Keyframe, Track, Value }

pub const name_id = 1
pub const dot_id = 2
pub const plate_id = 3
pub const role_id = 4

pub fn linear(keys: [(Int, Value)]) -> Track {
  Track { keys: keys.map(((frame, value)) => Keyframe { frame, value, ease: :linear }) }
}

pub fn animate(edit template: Template, id: Int, property: Property, keys: [(Int, Value)]) {
  template.change_layer(id, layer => layer.tracks[property] = linear(keys))
}

// The name fades in for 10 frames and out for 5. In between are a hold of 20 frames, and a cycle of
// 20 in which a dot at the end of the name blinks. The plate is 40 pixels wider than the name.
pub fn plain() -> Template {
  white = colors.rgb(255, 255, 255)
  var template = Template {
    parts: [
      Part { name: "In", kind: :fixed, frames: 10 },
      Part { name: "Hold", kind: :stretch, frames: 20 },
      Part { name: "Blink", kind: :repeat, frames: 20 },
      Part { name: "Out", kind: :fixed, frames: 5 },
    ],
    layers: [
      Layer {
        id: name_id,
        name: "Title",
        content: :name_text,
        color: white,
        height: 40,
        background: plate_id,
      },
      Layer {
        id: dot_id,
        name: "Dot",
        content: :box,
        color: white,
        height: 10,
        width: 10,
        follows: :name_text,
      },
      Layer {
        id: plate_id,
        name: "Plate",
        content: :box,
        color: colors.rgb(0, 0, 80),
        height: 60,
        width: 40,
        fits: :name_text,
      },
    ],
    sample: Words { name: "Ada Byron", role: "" },
    origin_x: 200,
    origin_y: 900,
    reading_speed: 10,
  }

  animate(edit template, name_id, :opacity, [(0, 0), (10, 100), (55, 0)])
  animate(edit template, dot_id, :opacity, [(30, 100), (40, 0), (50, 100)])
  template.set_value(plate_id, :x, 0, -20)
  template
}

// Generated tests make their templates from these. Each number is wrapped into its range.
pub type Edit =
  | add_key(layer: u8, property: Property, frame: u8, value: i8, ease: Ease)
  | key_at_boundary(layer: u8, property: Property, part: u8, value: i8)
  | excursion(layer: u8, property: Property, frame: u8, frames: u8, value: Value, ease: Ease)
  | level(layer: u8, property: Property, level: Level)
  | split(frame: u8)
  | mark(part: u8, kind: Kind)
  | limit(part: u8, frames: u8?)
  | resize(part: u8, frames: u8)
  | remove(part: u8)
  | add_layer(content: Content)
  | duplicate_layer(layer: u8)
  | remove_layer(layer: u8)
  | set_anchor(layer: u8, anchor: Anchor)

// These are on each side of the values at which a text becomes legible.
pub table Level | value: Value {
  under_half    | 49
  half          | 50
  under_full    | 99
  full          | 100
}

// The sample with a role as its last layer, which fades in during the first half of the hold.
pub fn with_role() -> Template {
  var template = plain()
  template.add_layer(:role_text)
  role = template.layers.remove(0)
  template.layers.push(role)
  animate(edit template, role_id, :opacity, [(10, 0), (20, 100)])
  template
}

pub fn edited(edits: [Edit]) -> Template {
  var template = with_role()
  for change in edits {
    (parts, frames) = (template.parts.size, template.frames() + 1)
    match change {
      :add_key(layer, property, frame, value, ease) =>
        put_key(edit template, layer, property, Keyframe { frame: frame % frames, value, ease })
      :key_at_boundary(layer, property, part, value) => {
        frame = template.start_of(part % (parts + 1))
        put_key(edit template, layer, property, Keyframe { frame, value })
      }
      :excursion(layer, property, frame, length, value, ease) => {
        for step, reached in [property.usual, value, property.usual] {
          at = min(frame % frames + step * (1 + length % 12), frames - 1)
          put_key(edit template, layer, property, Keyframe { frame: at, value: reached, ease })
        }
      }
      :level(layer, property, level) =>
        template.set_value(id_of(template, layer), property, frames / 2, level.value)
      :split(frame) => _ = split_part(edit template, frame % frames) catch _ {}
      :mark(part, kind) => template.parts[part % parts].kind = kind
      :limit(part, most) => template.parts[part % parts].longest = most.map(it => Int(it) % 80)
      :resize(part, wanted) => template.resize_part(part % parts, wanted % 40)
      :remove(part) => template.remove_part(part % parts)
      :add_layer(content) => template.add_layer(content)
      :duplicate_layer(layer) => template.duplicate_layer(id_of(template, layer))
      :remove_layer(layer) => template.remove_layer(id_of(template, layer))
      :set_anchor(layer, anchor) =>
        template.change_layer(id_of(template, layer), it => it.anchor = anchor)
    }
  }

  template
}

fn put_key(edit template: Template, layer: Int, property: Property, key: Keyframe) {
  value = key.value.clamp(property.least, property.most)
  template.change_track(id_of(template, layer), property, it => it.put(Keyframe { ..key, value }))
}

// Once the last layer has been removed, this is an id that nothing has.
fn id_of(template: Template, layer: Int) -> Int {
  if template.layers.is_empty() { 0 } else { template.layers[layer % template.layers.size].id }
}

// Every character is half as wide as the font is high, which makes it 20 pixels in the sample.
pub fn measured(name: Str, role: Str = "") -> Measured {
  Measured { words: Words { name, role }, name: even_width(name), role: even_width(role) }
}

fn even_width(text: Str) -> TextWidth {
  TextWidth { regular: F64(text.char_count()) * 0.5, bold: F64(text.char_count()) * 0.625 }
}

pub fn caption_of(template: Template, name: Str, frames: Int?, number: Int = 1) -> Caption {
  Caption(number, Rig(template), measured(name), frames)
}
