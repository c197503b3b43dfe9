import ./layer { Property }
import ./model { shots }
import ./samples { Edit, animate, edited, name_id, plain }
import ./timing { lay_out, shortest }

const ada = Words { name: "Ada Lovelace", role: "Analyst" }

fn still_in(template: Template, words: Words, duration: Int) -> Int {
  rig = Rig(template)
  spans = lay_out(rig.beats, duration) else panic("that's long enough")
  still_frames(rig, words, spans)
}

test "reading time counts the characters that are shown, and rounds up" {
  var template = plain()
  expect frames_to_read(template, ada) == 30
  template.add_layer(:role_text)
  expect frames_to_read(template, ada) == 48
  expect frames_to_read(template, Words { name: "Jo", role: "" }) == 25
  expect frames_to_read(template, Words { name: "e\u{301}".repeat(12), role: "" }) == 30
}

test "an ornament that moves takes nothing from the reading time" {
  expect still_in(plain(), ada, 115) == 100
}

test "a name that bobs is still only between its moves, and in the remainder" {
  var template = plain()
  animate(edit template, name_id, :y, [(30, 0), (34, 9), (38, 0)])
  expect still_in(template, ada, 115) == 50 + 2 * 12 + 10
}

test "a name that's faint, tiny or partly wiped can't be read" {
  (property, value) = each((Property.opacity, 49), (Property.scale, 49), (Property.wipe, 99))
  var template = plain()
  animate(edit template, name_id, property, [(0, value)])
  expect still_in(template, ada, 115) == 0
}

test "a role that comes late holds up only the captions that have one" {
  var template = plain()
  template.add_layer(:role_text)
  animate(edit template, 4, :opacity, [(10, 0), (20, 100)])
  expect still_in(template, ada, 115) == 75
  expect still_in(template, Words { ..ada, role: "" }, 115) == 100
}

test "one clear copy of a text is enough" {
  var template = plain()
  template.duplicate_layer(name_id)
  animate(edit template, each(name_id, 4), :opacity, [(0, 20)])
  expect still_in(template, ada, 115) == 100
}

test "the still time is what a count of every frame finds" (edits: List<Edit>, extra: u8) {
  template = edited(edits)
  rig = Rig(template)
  spans = lay_out(rig.beats, shortest(rig.beats) + extra) else return
  every_frame = shots(template, spans)
  for words in [ada, Words { ..ada, role: "" }] {
    counted = every_frame.count(shot => shot.can_be_read(template.layers, words))
    expect still_frames(rig, words, spans) == counted
  }
}
