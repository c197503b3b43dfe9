import ./caption { Caption }
import ./geometry { footprints_of }
import ./layer { Anchor, Property }
import ./model { shots }
import ./presets { Preset }
import ./rig { Rig }
import ./samples { Edit, animate, caption_of, dot_id, edited, measured, name_id, plain, plate_id }
import ./splitting { split_part }
import ./template { Kind, Template }
import ./track { Ease }

fn overflow_with(template: Template, characters: Int) -> Overflow? {
  text = measured("x".repeat(characters))
  rig = Rig(template)
  find_overflow(rig, footprints_of(template, text), text.words, rig.as_drawn())
}

test "a plate overflows once it passes the safe area" {
  expect overflow_with(plain(), 80) is none
  expect overflow_with(plain(), 81) == Overflow { layer: "Plate", background: none, pixels: 16 }
}

test "a name overflows a background that isn't tied to it" {
  var template = plain()
  template.layers[2] = Layer { ..template.layers[2], fits: :nothing, width: 220 }
  expect overflow_with(template, 10) is none
  expect overflow_with(template, 11) == Overflow { layer: "Title", background: "Plate", pixels: 20 }
}

test "flying in from outside the picture isn't overflow, and nor is a band across it" {
  var template = plain()
  animate(edit template, name_id, :x, [(0, -900), (10, 0)])
  template.layers[2] = Layer { ..template.layers[2], fits: :nothing, width: 4000 }
  expect overflow_with(template, 10) is none
}

test "an ornament is judged at the far end of its cycle" {
  var template = plain()
  animate(edit template, dot_id, :x, [(30, 0), (35, 100), (50, 0)])
  expect overflow_with(template, 80) == Overflow { layer: "Dot", background: none, pixels: 86 }
}

test "but not in a caption that has no time for that cycle" {
  var template = Template { ..plain(), reading_speed: 100 }
  animate(edit template, dot_id, :x, [(30, 0), (35, 100), (50, 0)])
  template.resize_part(2, 100)
  expect caption_of(template, "x".repeat(80), 114).is_ready()
  expect caption_of(template, "x".repeat(80), 115).overflow?.pixels == 86
}

// "Not animated yet", with a name that swells to 130% and back in its Hold.
fn pulsing(kind: Kind) -> Template {
  var template = Preset.blank.template()
  template.parts[1].kind = kind
  animate(edit template, name_id, :scale, [(50, 100), (55, 130), (60, 100)])
  template
}

fn ingrid(template: Template, frames: Int) -> Caption {
  Caption(1, Rig(template), measured("Ingrid Solberg", "Pilot"), frames)
}

// The name is 560 pixels wide and grows by 168, and its background has 40 to spare.
const pulses_off = Overflow { layer: "Name", background: "Background", pixels: 168 - 40 }

test "a name that pulses off its background overflows, if it plays that cycle" {
  expect ingrid(pulsing(:repeat), 80).overflow == pulses_off
  expect ingrid(pulsing(:repeat), 79).is_ready()
  long_role = measured("Li Wei", "Director of coastal research")
  expect Caption(1, Rig(pulsing(:repeat)), long_role, 200).is_ready()
}

test "so does one in a stretchable part, until the pulse is marked as fixed" {
  var template = pulsing(:stretch)
  expect ingrid(template, 200).overflow == pulses_off
  split_part(edit template, 50)
  split_part(edit template, 60)
  template.parts[2].kind = :fixed
  expect ingrid(template, 200).is_ready()
}

// The furthest that anything sticks out, in any frame that's judged.
fn worst_overhang(template: Template, caption: Caption) -> F64 {
  layers = template.layers
  own = shots(template, caption.schedule.spans).filter(it => it.is_judged(layers, caption.words))

  // The still frames of the parts that it plays are also judged as drawn. A held frame shows the
  // pose that each ends in.
  spans = List.filled_by(template.parts.size, index => Span {
    playing: if caption.schedule.spans[index].playing > 0 {
      template.parts[index].frames
    } else {
      0
    },
    held: 1,
  })

  drawn = shots(template, spans).filter(it => it.can_be_read(layers, caption.words))
  (own + drawn).map(shot => shot.overhang(layers, caption.footprints)).max() else 0.0
}

test "the overflow is what a look at every frame finds" (
  edits: List<Edit>,
  characters: u8,
  has_role: Bool,
  frames: u8,
) {
  template = edited(edits)
  text = measured("x".repeat(1 + characters % 90), if has_role { "Poet" } else { "" })
  caption = Caption(1, Rig(template), text, Int(frames))
  expect (worst_overhang(template, caption) - F64(caption.overflow?.pixels else 0)).abs()
    <= 0.500001
}

test "so it is wherever the words move, and whatever kind of part that's in" (
  is_role: Bool,
  property: Property,
  start: u8,
  value: i8,
  ease: Ease,
  frames: u8,
) {
  template = edited([
    :mark(2, each(Kind.fixed, Kind.stretch, Kind.repeat)),
    :mark(3, :stretch),
    :excursion(if is_role { 3 } else { 0 }, property, 10 + start % 40, 4, Int(value) * 3, ease),
  ])
  caption = Caption(1, Rig(template), measured("Ada Byron", each("", "Poet")), Int(frames))
  expect (worst_overhang(template, caption) - F64(caption.overflow?.pixels else 0)).abs()
    <= 0.500001
}

// At 415 frames the hold is ten times as long, so a move of one frame shows its overshoot of
// 10.88%.
test "an ornament is judged in the frames that stretching adds" {
  var template = plain()
  template.layers[1] = template.layers[1].moving(:x, (20, -300), (21, 0), :overshoot)
  caption = caption_of(template, "x".repeat(80), 415)
  expect overflow_with(template, 80) is none
  expect caption.overflow == Overflow { layer: "Dot", background: none, pixels: 1810 + 33 - 1824 }
}

test "so is a name whose background moves" {
  var template = plain()
  template.layers[2].width = 340
  template.layers[2] = template.layers[2].moving(:x, (20, -100), (21, 0), :overshoot)
  expect overflow_with(template, 3) is none
  expect caption_of(template, "Ada", 415).overflow
    == Overflow { layer: "Title", background: "Plate", pixels: 11 }
}

// The name's far corner is 220 pixels along and 20 down from the plate's anchor, which puts it
// 220 × sin 10° + 20 × cos 10° = 58 pixels below the plate's middle.
test "a name overflows a plate that's been turned away from it" {
  var template = plain()
  template.set_value(plate_id, :rotation, 0, -10)
  expect overflow_with(template, 10)
    == Overflow { layer: "Title", background: "Plate", pixels: 58 - 30 }
}

data Tilt { degrees: i8, anchor: Anchor, x: i8 }

test "a name is judged by its plate's own sides, however each is turned" (name: Tilt, plate: Tilt) {
  var template = Template { ..plain(), origin_x: 960, origin_y: 540 }
  for (id, tilt) in [(name_id, name), (plate_id, plate)] {
    template.set_value(id, :rotation, 0, tilt.degrees)
    template.set_value(id, :x, 0, tilt.x)
    template.change_layer(id, it => it.anchor = tilt.anchor)
  }

  caption = caption_of(template, "Ada Byron", 45)
  found = worst_overhang(template, caption)
  expect (found - F64(caption.overflow?.pixels else 0)).abs() <= 0.500001
}
