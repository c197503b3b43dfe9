// How wide each layer is for a caption's words, and where that puts it in the picture.
import ./layer { Content, Layer, Tie }
import ./rig { Pose }
import ./template { Template, Words }
import ./track { largest_value }

pub const picture_width = 1920
pub const picture_height = 1080

// The width of a text at a font size of one pixel.
pub data TextWidth { regular: F64, bold: F64 }
pub data Measured { words: Words, name: TextWidth, role: TextWidth }

// A layer, once it has one caption's words. Its animated X and Y count from `x` and `y`.
pub data Footprint { text: Text, width: Int, x: Int, y: Int }

// Returns a footprint for each layer.
pub fn footprints_of(template: Template, measured: Measured) -> List<Footprint> {
  claim result.size == template.layers.size
  claim every i, layer in template.layers {
    (layer.content != :name_text or result[i].text == measured.words.name)
      and (layer.content != :role_text or result[i].text == measured.words.role)
  }

  template.layers.map(layer => Footprint {
    text: measured.words.text_for(layer.content),
    width: width_of(layer, template, measured),
    x: template.origin_x
      + tied_width(layer.follows, template, measured) * layer.follow_percent / 100,
    y: template.origin_y,
  })
}

// Ties a box to a text, or frees it, and keeps it as wide as it was round these words if it can.
pub fn tie_box(edit template: Template, id: Int, tie: Tie, measured: Measured) {
  box = template.layer(id) else return
  extra = box.width + tied_width(box.fits, template, measured) - tied_width(tie, template, measured)
  template.change_layer(id, it => it = Layer {
    ..it,
    fits: tie,
    width: extra.clamp(0, largest_value),
  })
}

fn width_of(layer: Layer, template: Template, measured: Measured) -> Int {
  if layer.is_text() { return text_width(layer, measured) }
  tied = tied_width(layer.fits, template, measured)

  // A caption with no role shouldn't show an empty stub of the role's background.
  if layer.fits != :nothing and tied == 0 { 0 } else { tied + layer.width }
}

fn text_width(layer: Layer, measured: Measured) -> Int {
  width = if layer.content == :name_text { measured.name } else { measured.role }
  ((if layer.is_bold { width.bold } else { width.regular }) * F64(layer.height)).ceil()
    .to_int_clamped()
}

fn tied_width(tie: Tie, template: Template, measured: Measured) -> Int {
  var widest = 0
  for layer in template.layers {
    if is_tied(tie, layer.content) { widest = max(widest, text_width(layer, measured)) }
  }

  widest
}

table is_tied(tie: Tie, content: Content) -> Bool {
  :name_text or :wider_text | :name_text => true
  :role_text or :wider_text | :role_text => true
  _                         | _          => false
}

pub data Bounds { left: F64, top: F64, right: F64, bottom: F64 }

// Titles are safe within the middle 90% of the picture.
pub const safe_area = Bounds { left: 96.0, top: 54.0, right: 1824.0, bottom: 1026.0 }

// How far this sticks out of `outer` on its worst side, to the nearest pixel.
pub fn Bounds.overhang(self, outer: Bounds) -> Int {
  across = max(outer.left - @left, @right - outer.right)
  down = max(outer.top - @top, @bottom - outer.bottom)
  max(across, down).round().to_int_clamped(low: 0)
}

// A rectangle whose center is at `x` and `y`, and which is turned by `angle` radians.
pub type Outline { x: F64, y: F64, width: F64 = 0.0, height: F64 = 0.0, angle: F64 = 0.0 }

// What shows of a layer, once it's been wiped, scaled and turned.
pub fn Outline.of(layer: Layer, footprint: Footprint, pose: Pose) -> Outline {
  width = F64(footprint.width) * pose.wipe / 100.0 * pose.scale / 100.0
  angle = pose.rotation.to_radians()
  to_center = width * (0.5 - layer.anchor.share)
  Outline {
    x: F64(footprint.x) + pose.x + to_center * angle.cos(),
    y: F64(footprint.y) + pose.y + to_center * angle.sin(),
    width,
    height: F64(layer.height) * pose.scale / 100.0,
    angle,
  }
}

// The upright rectangle round it.
pub fn Outline.bounds(self) -> Bounds {
  (cos, sin) = (@angle.cos().abs(), @angle.sin().abs())
  reach_x = (@width * cos + @height * sin) / 2.0
  reach_y = (@width * sin + @height * cos) / 2.0
  Bounds { left: @x - reach_x, top: @y - reach_y, right: @x + reach_x, bottom: @y + reach_y }
}

// How far this sticks out past the sides of `outer`, whichever way that's turned.
pub fn Outline.overhang(self, outer: Outline) -> Int {
  @seen_from(outer).bounds().overhang(outer.seen_from(outer).bounds())
}

// This outline, once the picture has been moved and turned to put `other` upright at its origin.
fn Outline.seen_from(self, other: Outline) -> Outline {
  (x, y) = (@x - other.x, @y - other.y)
  (cos, sin) = (other.angle.cos(), other.angle.sin())
  Outline { ..self, x: x * cos + y * sin, y: y * cos - x * sin, angle: @angle - other.angle }
}

// The id of the front layer that shows at this point of the picture.
pub fn layer_under(
  x: F64,
  y: F64,
  layers: [Layer],
  footprints: [Footprint],
  scene: [Pose],
) -> Int? {
  for index, layer in layers {
    outline = Outline.of(layer, footprints[index], scene[index])
    point = Outline { x, y }.seen_from(outline)
    is_inside = point.x.abs() < outline.width / 2.0 and point.y.abs() < outline.height / 2.0
    if is_inside and scene[index].is_visible() { return layer.id }
  }

  none
}
