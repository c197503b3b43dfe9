import ./layer { Property }
import ./presets { Preset }
import ./template { Template }
import ./track { Value }

fn values(template: Template, id: Int, property: Property, frames: [Int]) -> List<Value> {
  layer = template.layer(id) else panic("the template has this layer")
  frames.map(frame => template.value_at(layer, property, frame))
}

test "Newsroom's underline doesn't stall where it's split" {
  var template = Preset.newsroom.template()
  template.split_at(32)
  expect template.parts.size == 5 and values(template, 5, :wipe, [31, 32, 33]) == [41, 47, 53]
}

test "Podcast's badge still overshoots once it's split" {
  var template = Preset.podcast.template()
  template.split_at(3)
  expect template.parts.size == 4 and values(template, 6, :scale, [3, 6]) == [92, 111]
}
