import ./samples { Edit, animate, caption_of, edited, name_id, plain }
import ./template { Template }

// This takes 30 frames to read, and the sample's entrance and exit take 15.
const ada = "Ada Lovelace"

fn advice(template: Template, frames: Int?) -> (TimeFlag?, Int?) {
  caption = caption_of(template, ada, frames)
  expect caption.is_ready() == (caption.schedule.flag is none)
  (caption.schedule.flag, caption.time_needed(Rig(template)))
}

test "one frame decides whether a caption is too short" {
  expect advice(plain(), 45) == (none, none)
  expect advice(plain(), 44) == (:too_short, 45)
}

test "a caption with no room for its entrance and exit still plays them at their own speed" {
  expect caption_of(plain(), ada, 3).schedule.spans.map(span => span.frames()) == [10, 0, 0, 5]
}

test "a caption can be long enough and yet not keep still for long enough" {
  var template = plain()
  animate(edit template, name_id, :y, [(30, 0), (40, 5), (50, 0)])
  expect advice(template, 55) == (:not_still_enough, 65)
}

test "no screen time helps a name that never stops moving" {
  var template = plain()
  template.remove_part(2)
  animate(edit template, name_id, :x, [(10, 0), (30, 5)])
  expect advice(template, 500) == (:not_still_enough, none)
}

test "a template that's all fixed can't fill a longer screen time" {
  var template = plain()
  for edit part in template.parts { part.kind = :fixed }
  expect advice(template, 100) == (:cannot_stretch, none)
}

test "a caption needs a screen time, a name, and room in the picture" {
  expect advice(plain(), none) == (:no_time, 45)
  expect not caption_of(plain(), "", 100).is_ready()
  expect caption_of(plain(), "x".repeat(80), 500).is_ready()
  expect not caption_of(plain(), "x".repeat(81), 500).is_ready()
}

test "the time that's offered is the first that clears the flag" (edits: List<Edit>, frames: u8) {
  template = edited(edits)
  asked = 1 + Int(frames) / 4
  caption = caption_of(template, ada, asked)
  offered = caption.time_needed(Rig(template))
  if caption.schedule.flag is none {
    expect offered is none
    return
  }

  for longer in asked..min(offered else 100, 100) {
    expect caption_of(template, ada, longer).schedule.flag is not none
  }

  longest = template.rate.longest_caption()
  expect (caption_of(template, ada, offered else longest).schedule.flag is none)
    == (offered is not none)
}
