// One thing that a caption draws: its name, its role, or a box.
import colors { Color }
import ./track { Ease, Keyframe, Track, Value, largest_value }

pub table Property | label: Str | unit: Str | usual: Value | least: Value   | most: Value {
  x                | "X"        | "px"      | 0            | -largest_value | largest_value
  y                | "Y"        | "px"      | 0            | -largest_value | largest_value
  wipe             | "Wipe"     | "%"       | 100          | 0              | 100
  scale            | "Scale"    | "%"       | 100          | 0              | largest_value
  rotation         | "Rotation" | "°"       | 0            | -largest_value | largest_value
  opacity          | "Opacity"  | "%"       | 100          | 0              | 100
}

// An ease can overshoot to a value that means nothing, such as an opacity of 110%. Any other value
// is shown as it is, since that's how an exported file plays.
pub fn Property.limit(self, value: F64) -> F64 {
  match self {
    :wipe | :opacity => value.clamp(0.0, 100.0)
    :scale => max(value, 0.0)
    :x | :y | :rotation => value
  }
}

pub table Content | label: Str {
  name_text       | "Name"
  role_text       | "Role"
  box             | "Box"
}

// The point that a layer's X and Y place, that it turns and scales about, and that it wipes on
// from. `share` is how far across the layer that point is.
pub table Anchor | label: Str | share: F64 {
  left           | "Left"     | 0.0
  center         | "Center"   | 0.5
  right          | "Right"    | 1.0
}

// Which of a caption's texts something is tied to.
pub table Tie | label: Str {
  nothing     | "Nothing"
  name_text   | "The name"
  role_text   | "The role"
  wider_text  | "The wider text"
}

pub type Pixels = Int where 0 <= it <= largest_value, "Enter from 0 to 9,999 pixels."

pub data Layer {
  key id: Int,
  name: Text,
  content: Content,
  color: Color,
  anchor: Anchor = :left,
  // For a text, this is its font size.
  height: Pixels,
  // A box is this much wider than the text that it `fits`.
  width: Pixels = 0,
  fits: Tie = :nothing,
  radius: Pixels = 0,
  // The layer is moved right by this percentage of the width of the text that it `follows`.
  follows: Tie = :nothing,
  follow_percent: Value = 100,
  is_bold: Bool = false,
  // The id of the box that a text has to stay inside.
  background: Int? = none,
  tracks: Map<Property, Track> = Map(),
}

pub fn Layer.is_text(self) -> Bool { @content != :box }

pub fn Layer.track(self, property: Property) -> Track {
  @tracks.get(property) else Track { still: property.usual }
}

pub fn Layer.change_track(edit self, property: Property, change: fn(edit Track)) {
  var track = @track(property)
  change(edit track)
  if track != @track(property) { @tracks[property] = track }
}

pub fn Layer.animated(self) -> List<Property> {
  Property.all.filter(it => @track(it).is_animated())
}

pub fn Layer.at(take self, x: Value, y: Value) -> Layer {
  @tracks[:x] = Track { still: x }
  @tracks[:y] = Track { still: y }
  self
}

// Adds a move between two points, each of which is a frame and a value.
pub fn Layer.moving(
  take self,
  property: Property,
  from: (Int, Value),
  to: (Int, Value),
  ease: Ease,
) -> Layer {
  @change_track(property, track => {
    track.put(Keyframe { frame: from.0, value: from.1, ease: track.ease_at(from.0) })
    track.put(Keyframe { frame: to.0, value: to.1, ease })
  })

  self
}
