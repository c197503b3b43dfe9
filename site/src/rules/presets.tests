import ./rig { Rig }
import ./samples { caption_of }

test "each preset makes a good caption, with no jump in its cycle" (preset: Preset) {
  template = preset.template()
  expect template.is_sound() and caption_of(template, "Ada Lovelace", 125).is_ready()
  expect every index in 0..template.parts.size { Rig(template).jumping_layers(index).is_empty() }
}

test "an animated preset's first and last frames are empty" {
  rig = Rig(each(Preset.newsroom, Preset.documentary, Preset.podcast).template())
  frame = each(0, rig.template.frames() - 1)
  expect not rig.scene(rig.as_drawn(), frame).any(pose => pose.is_visible())
}

test "a preset still makes a good caption once its entrance is deleted" (preset: Preset) {
  var template = preset.template()
  template.remove_part(0)
  expect caption_of(template, "Ada Lovelace", 125).is_ready()
}
