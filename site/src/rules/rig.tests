import ./model { shots }
import ./samples { Edit, animate, edited, plain, plate_id }
import ./timing { lay_out, shortest }

test "a stretchable part is a hold until something moves in it" {
  var template = plain()
  expect Rig(template).beats.map(beat => beat.pace) == [:fixed, :hold, :cycle, :fixed]
  animate(edit template, plate_id, :y, [(29, 0), (30, 5)])
  expect Rig(template).beats[1].pace == :drift
}

test "each frame of a caption is matched with a frame of the original" {
  rig = Rig(plain())

  // The hold gets 50 frames, and the blink two cycles and 10 frames of stillness.
  spans = lay_out(rig.beats, 115) else panic("that's long enough")
  frames = [0, 9, 10, 35, 59, 60, 79, 80, 85, 100, 109, 110, 114]
  expect frames.map(it => rig.source_frame(spans, it))
    == [0, 9, 10, 20, 29, 30, 49, 30, 35, 50, 50, 50, 54]
  expect [85, 105].map(it => rig.scene(spans, it)[1].opacity) == [50.0, 100.0]
}

test "an overshoot goes past the largest value that can be typed, as it does once exported" {
  var template = plain()
  template.layers[1] = template.layers[1].moving(:rotation, (0, 0), (10, 9999), :overshoot)
  rig = Rig(template)
  expect rig.scene(rig.as_drawn(), 5)[1].rotation.round() == 10999.0
}

test "fixed parts and cycles show the original's own frames" (edits: List<Edit>, extra: u8) {
  rig = Rig(edited(edits))
  spans = lay_out(rig.beats, shortest(rig.beats) + extra) else return
  var start = 0
  for index, part in rig.template.parts {
    for offset in 0..if part.kind == :stretch { 0 } else { spans[index].playing } {
      drawn = rig.template.start_of(index) + offset % part.frames
      expect rig.scene(spans, start + offset) == rig.scene(rig.as_drawn(), drawn)
    }

    start += spans[index].frames()
  }
}

test "each frame shows what the template's keyframes say" (edits: List<Edit>, extra: u8) {
  rig = Rig(edited(edits))
  spans = lay_out(rig.beats, shortest(rig.beats) + extra) else return
  for frame, shot in shots(rig.template, spans) { expect rig.scene(spans, frame) == shot.poses }
}
