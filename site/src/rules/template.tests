import ./diamond { add_key, remove_key }
import ./samples { Edit, dot_id, edited, name_id, plain, plate_id }
import ./splitting { split_part }

fn Template.keys(self, id: Int, property: Property) -> List<(Int, Int)> {
  layer = @layer(id) else panic("the sample has this layer")
  layer.track(property).keys.map(key => (key.frame, Int(key.value)))
}

fn Template.opacities(self) -> List<Value> {
  @layers.flat_map(layer => List.filled_by(@frames(), frame => @value_at(layer, :opacity, frame)))
}

test "a value becomes a keyframe only on an animated property" {
  var template = plain()
  template.set_value(name_id, :y, 5, 30)
  template.set_value(name_id, :opacity, 5, 250)
  expect template.keys(name_id, :y) == [] and template.value_at(template.layers[0], :y, 50) == 30
  expect template.keys(name_id, :opacity) == [(0, 0), (5, 100), (10, 100), (55, 0)]
}

test "a new keyframe takes the value that was showing, and toggles off again" {
  var template = plain()
  add_key(edit template, name_id, :opacity, 52)
  expect template.keys(name_id, :opacity) == [(0, 0), (10, 100), (52, 60), (55, 0)]
  remove_key(edit template, name_id, :opacity, 52)
  expect template == plain()
}

test "splitting anywhere leaves linear moves as they were" {
  var template = plain()
  frame = each(0..=55)
  split_part(edit template, frame)
  expect template.opacities() == plain().opacities()
  expect template.parts.size == if frame is 0 | 10 | 30 | 50 | 55 { 4 } else { 5 }
}

test "resizing a part carries every layer's keyframes along" {
  var template = plain()
  template.resize_part(0, 16)
  expect template.keys(name_id, :opacity) == [(0, 0), (16, 100), (61, 0)]
  expect template.keys(dot_id, :opacity) == [(36, 100), (46, 0), (56, 100)]
}

test "a part keeps room for its keyframes" {
  var template = plain()
  template.resize_part(2, -5)
  expect template.keys(dot_id, :opacity) == [(30, 100), (31, 0), (32, 100)]
}

test "the last part can't be removed" {
  var template = plain()
  for _ in 0..5 { template.remove_part(0) }
  expect template.parts.map(part => part.name) == ["Out"]
}

test "deleting a part leaves the others alone, unless they went on from it" (
  edits: List<Edit>,
  part: u8,
) {
  before = edited(edits)
  if before.parts.size == 1 { return }
  gone = part % before.parts.size
  var after = copy before
  after.remove_part(gone)
  for at, layer in before.layers {
    for property in Property.all {
      deleted = before.phrase(layer, property, gone)
      leaves_gap = gone > 0 and deleted.opening != deleted.closing()
      for index in 0..if leaves_gap { gone } else { after.parts.size } {
        expect after.phrase(after.layers[at], property, index)
          == before.phrase(layer, property, if index < gone { index } else { index + 1 })
      }
    }
  }
}

test "a new box doesn't become the background of a text whose own was deleted" {
  var template = plain()
  template.remove_layer(plate_id)
  template.add_layer(:box)
  template.duplicate_layer(dot_id)
  expect template.layers.map(layer => "{layer.id} {layer.name}")
    == ["3 Box", "1 Title", "4 Dot copy", "2 Dot"]
  expect template.layers[1].background is none
}

test "no edits make a template that would be refused as a file" (edits: List<Edit>) {
  expect edited(edits).is_sound()
}
