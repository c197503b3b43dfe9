// Finds the layers that don't fit while a caption is being read. On its way in or out, a layer may
// go anywhere.
import ./geometry { Bounds, Place, safe_area }
import ./layer { Layer }
import ./reading { Still }
import ./rig { Pose }
import ./template { Words }

// A layer sticks out of its `background`, or out of the safe area if that's none.
pub data Overflow { layer: Text, background: Text?, pixels: Int }

// Returns the one that sticks out furthest. In a tie that's the hindmost, which is the background.
pub fn find_overflow(layers: [Layer], places: [Place], stills: [Still], words: Words) -> Overflow? {
  found = stills.flat_map(still => if still.shows(words) {
    overflows_in(layers, places, still.scene)
  } else {
    []
  })

  try found.reversed().max_by(overflow => overflow.pixels)
}

fn overflows_in(layers: [Layer], places: [Place], scene: [Pose]) -> List<Overflow> {
  var found = List<Overflow>()
  for index, layer in layers {
    if not depends_on_words(layer) or places[index].width == 0 or not scene[index].is_visible() {
      continue
    }

    bounds = Bounds.of(layer, places[index], scene[index])
    found.push(Overflow { layer: layer.name, background: none, pixels: bounds.overhang(safe_area) })
    if layers.find_where(other => other.id == layer.background) is some(behind) {
      pixels = bounds.overhang(Bounds.of(layers[behind], places[behind], scene[behind]))
      found.push(Overflow { layer: layer.name, background: layers[behind].name, pixels })
    }
  }

  found.filter(overflow => overflow.pixels > 0)
}

// Any other layer is the same in every caption, so if it runs off the picture, that's by design.
fn depends_on_words(layer: Layer) -> Bool {
  layer.is_text() or layer.fits != :nothing or layer.follows != :nothing
}
