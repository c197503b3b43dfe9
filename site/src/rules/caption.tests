import ./report { problems }
import ./samples { Edit, animate, caption_of, edited, name_id, plain, plate_id }
import ./template { Template }

// This takes 30 frames to read, and the sample's entrance and exit take 15.
const ada = "Ada Lovelace"

fn advice(template: Template, frames: Int?) -> (TimeFlag?, Int?) {
  caption = caption_of(template, ada, frames)
  expect caption.is_ready() == (caption.schedule.flag is none)
  (caption.schedule.flag, caption.time_needed(Rig(template)))
}

test "one frame decides whether a caption is too short" {
  expect advice(plain(), 45) == (none, none)
  expect advice(plain(), 44) == (:too_short, 45)
}

test "a caption with no room for its entrance and exit still plays them at their own speed" {
  expect caption_of(plain(), ada, 3).schedule.spans.map(span => span.frames()) == [10, 0, 0, 5]
}

test "a caption can be long enough and yet not keep still for long enough" {
  var template = plain()
  animate(edit template, name_id, :y, [(30, 0), (40, 5), (50, 0)])
  expect advice(template, 55) == (:not_still_enough, 65)
}

test "no screen time helps a name that never stops moving" {
  var template = plain()
  template.remove_part(2)
  animate(edit template, name_id, :x, [(10, 0), (30, 5)])
  expect advice(template, 500) == (:not_still_enough, none)
}

test "a template that's all fixed can't fill a longer screen time" {
  var template = plain()
  for edit part in template.parts { part.kind = :fixed }
  expect advice(template, 100) == (:cannot_stretch, none)
}

test "a caption needs a screen time, a name, and room in the picture" {
  expect advice(plain(), none) == (:no_time, 45)
  expect not caption_of(plain(), "", 100).is_ready()
  expect caption_of(plain(), "x".repeat(80), 500).is_ready()
  expect not caption_of(plain(), "x".repeat(81), 500).is_ready()
}

test "the time that's offered is the first that clears the flag" (edits: List<Edit>, frames: u8) {
  template = edited(edits)
  asked = 1 + Int(frames) / 4
  caption = caption_of(template, ada, asked)
  offered = caption.time_needed(Rig(template))
  if caption.schedule.flag is none {
    expect offered is none
    return
  }

  for longer in asked..min(offered else 100, 100) {
    expect caption_of(template, ada, longer).schedule.flag is not none
  }

  // Limits may stop a caption well short of ten minutes.
  most = nearest_spans(Rig(template), template.rate.longest_caption()).sum(span => span.frames())
  expect (caption_of(template, ada, offered else max(most, asked)).schedule.flag is none)
    == (offered is not none)
}

fn frames_of(template: Template, frames: Int?) -> List<Int> {
  caption_of(template, ada, frames).schedule.spans.map(span => span.frames())
}

fn reasons(template: Template, frames: Int) -> List<Text> {
  problems(caption_of(template, ada, frames), Rig(template)).map(it => it.text())
}

// The sample's hold is its only flexible part, and has this limit.
fn held_for(limit: Int) -> Template {
  var template = plain()
  template.remove_part(2)
  template.parts[1].longest = limit
  template
}

test "a caption that its limits can't fill is flagged, and shown at its longest" {
  expect advice(held_for(40), 55) == (none, none)
  expect advice(held_for(40), 56) == (:cannot_stretch, none)
  expect frames_of(held_for(40), 500) == [10, 40, 5] and frames_of(held_for(3), none) == [10, 3, 5]
  expect reasons(held_for(40), 56) == [
    "Can't stretch. It has 56 frames, but its parts' limits allow only 55. Shorten it, or raise a part's Longest.",
  ]
}

test "a longer screen time is offered only within the limits" {
  too_short = "Too short. It has 40 frames, and needs 45: 15 to enter and exit, and 30 to be read."
  expect advice(held_for(30), 40) == (:too_short, 45) and reasons(held_for(30), 40) == [too_short]
  expect advice(held_for(29), 40) == (:too_short, none)
  expect reasons(held_for(29), 40) == ["{too_short} Its parts' limits allow only 44."]
}

test "a limit under a part's length never speeds its move up" {
  var template = plain()
  template.parts[1].longest = 8
  expect frames_of(template, 115) == [10, 8, 92, 5]
  animate(edit template, plate_id, :y, [(10, 0), (30, 5)])
  expect frames_of(template, 115) == [10, 20, 80, 5] and advice(template, 115) == (none, none)
}

test "a fixed or repeating part's limit does nothing" (edits: List<Edit>, frames: u8) {
  template = edited(edits)
  var other = copy template
  for edit part in other.parts {
    if part.kind != :stretch { part.longest = 1 }
  }

  expect caption_of(other, ada, frames) == caption_of(template, ada, frames)
}
