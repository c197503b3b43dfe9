import ./rig { Rig }
import ./samples { caption_of }

test "each preset makes a good caption, with no jump in its cycle" (preset: Preset) {
  template = preset.template()
  expect template.is_sound() and caption_of(template, "Ada Lovelace", 125).is_ready()
  expect every index in 0..template.parts.size { Rig(template).jumping_layers(index).is_empty() }
}
