// What's drawn for a layer. The page and the pictures both go by this, so that they look alike.
import ./direction { Direction }
import ./geometry { Footprint }
import ./layer { Layer }
import ./rig { Pose }

// Lowering the baseline by this much of the font's size centers a capital letter.
const baseline = 0.35

// The layer is turned and scaled about `x` and `y`, and the rest count from there. `left` and
// `width` are those of the part that's wiped on. `text_x` is a text's left end, whichever way it
// runs.
pub data Figure {
  x: F64,
  y: F64,
  left: F64,
  width: F64,
  height: F64,
  radius: F64,
  text_x: F64,
  text_y: F64,
  direction: Direction,
}

pub fn Figure.of(layer: Layer, footprint: Footprint, pose: Pose) -> Figure {
  (width, height) = (F64(footprint.width) * pose.wipe / 100.0, F64(layer.height))
  Figure {
    x: F64(footprint.x) + pose.x,
    y: F64(footprint.y) + pose.y,
    left: 0.0 - width * layer.anchor.share,
    width,
    height,
    radius: min(F64(layer.radius), min(width, height) / 2.0),
    text_x: 0.0 - F64(footprint.width) * layer.anchor.share,
    text_y: height * baseline,
    direction: Direction.of(footprint.text),
  }
}
