import ./geometry { place_layers }
import ./rig { Rig }
import ./samples { animate, dot_id, measured, name_id, plain }
import ./template { Template }

fn overflow_with(template: Template, characters: Int) -> Overflow? {
  text = measured("x".repeat(characters))
  find_overflow(template.layers, place_layers(template, text), Rig(template).stills, text.words)
}

test "a plate overflows once it passes the safe area" {
  expect overflow_with(plain(), 80) is none
  expect overflow_with(plain(), 81) == Overflow { layer: "Plate", background: none, pixels: 16 }
}

test "a name overflows a background that isn't tied to it" {
  var template = plain()
  template.layers[2] = Layer { ..template.layers[2], fits: :nothing, width: 220 }
  expect overflow_with(template, 10) is none
  expect overflow_with(template, 11) == Overflow { layer: "Title", background: "Plate", pixels: 20 }
}

test "flying in from outside the picture isn't overflow, and nor is a band across it" {
  var template = plain()
  animate(edit template, name_id, :x, [(0, -900), (10, 0)])
  template.layers[2] = Layer { ..template.layers[2], fits: :nothing, width: 4000 }
  expect overflow_with(template, 10) is none
}

test "an ornament is judged at the far end of its cycle" {
  var template = plain()
  animate(edit template, dot_id, :x, [(30, 0), (35, 100), (50, 0)])
  expect overflow_with(template, 80) == Overflow { layer: "Dot", background: none, pixels: 86 }
}
