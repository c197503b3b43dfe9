import ./samples { Edit, animate, dot_id, edited, plain }
import ./template { Template }
import ./timing { lay_out, shortest }

// Writes each keyframe as its frame and value, with ">" after one that a move leaves from.
fn written(template: Template, duration: Int, layer_index: Int, property: Property) -> Text {
  rig = Rig(template)
  spans = lay_out(rig.beats, duration) else panic("that's long enough")
  keys = retime(rig, spans, layer_index, property)
  keys
    .map(key => "{key.frame}={key.value.to_fixed(0)}{if key.curve is none { "" } else { ">" }}")
    .join(" ")
}

test "the entrance stays, the exit moves, and each whole cycle is written out" {
  expect written(plain(), 115, 0, :opacity) == "0=0> 10=100 110=100> 115=0"
  expect written(plain(), 115, 1, :opacity) == "0=100 60=100> 70=0> 80=100> 90=0> 100=100"
  expect written(plain(), 115, 2, :x) == "0=-20"
}

test "a cycle that jumps back never puts two keyframes on a frame" {
  var template = plain()
  animate(edit template, dot_id, :rotation, [(30, 0), (50, 90)])
  template.remove_part(1)
  template.resize_part(1, 3)
  expect written(template, 22, 1, :rotation) == "0=0 10=0 11=30 12=60 13=0> 16=90"
}

// This plays keyframes as another program would, with its own sum for a Bézier curve.
fn play(keys: [TimedKey], frame: Int) -> F64 {
  at = keys.find_last_where(key => key.frame <= frame) else panic("there's a keyframe at 0")
  curve = keys[at].curve else return keys[at].value
  time = F64(frame - keys[at].frame) / F64(keys[at + 1].frame - keys[at].frame)
  var points: List<F64> = [0.0, curve.first_handle, curve.second_handle, 1.0]
  for count in reverse 1..4 {
    for i in 0..count { points[i] += (points[i + 1] - points[i]) * time }
  }

  keys[at].value + (keys[at + 1].value - keys[at].value) * points[0]
}

test "the keyframes play back as the page showed them" (edits: List<Edit>, extra: u8) {
  rig = Rig(edited(edits))
  duration = shortest(rig.beats) + extra
  spans = lay_out(rig.beats, duration) else return
  scenes = List.filled_by(duration, frame => rig.scene(spans, frame))
  for layer in 0..rig.template.layers.size {
    for property in Property.all {
      keys = retime(rig, spans, layer, property)
      expect every i in 1..keys.size { keys[i - 1].frame < keys[i].frame <= duration }
      for frame, scene in scenes {
        pose = scene[layer]
        shown = [pose.x, pose.y, pose.wipe, pose.scale, pose.rotation, pose.opacity][Int(property)]
        expect (property.limit(play(keys, frame)) - shown).abs() < 0.000001
      }
    }
  }
}
