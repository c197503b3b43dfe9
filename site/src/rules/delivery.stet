// The exported files. README.md describes them for whoever has to read one.
import colors { Color }
import csv
import json { Json }
import ./caption { Caption }
import ./geometry { picture_height, picture_width }
import ./layer { Anchor, Property }
import ./report { problems }
import ./retime { TimedKey, retime }
import ./rig { Rig }
import ./template { Kind }
import ./timing { all_suit }

pub type Delivery {
  width: Int,
  height: Int,
  frame_rate: (Int, Int),
  font: Text,
  captions: List<OutCaption>,
  left_out: List<LeftOut>,
}

Delivery is Json

data OutCaption {
  number: Int,
  name: Text,
  role: Text,
  frames: Int,
  start: Text?,
  end: Text?,
  parts: List<OutPart>,
  layers: List<OutLayer>,
}

OutCaption is Json {
  start as "in"
  end as "out"
}

data OutPart { name: Text, kind: Kind, frames: Int, held: Int }

data OutLayer {
  name: Text,
  text: Text?,
  is_bold: Bool,
  color: Color,
  anchor: Anchor,
  width: Int,
  height: Int,
  radius: Int,
  keyframes: Map<Text, List<OutKey>>,
}

data OutKey { frame: Int, value: F64, bezier: List<F64>? }
data LeftOut { number: Int, name: Text, problems: List<Text> }

// It has the caption's own words and parts, timecodes if it has a place, and each layer's own text,
// width and keyframes.
spec fn OutCaption.describes(self, rig: Rig, caption: Caption) -> Bool {
  @name == caption.words.name
    and @role == caption.words.role
    and (@start is none) == (caption.placement.slot is none)
    and (@end is none) == (caption.placement.slot is none)
    and @parts.size == caption.schedule.spans.size
    and @layers.size == rig.template.layers.size
    and (every i, span in caption.schedule.spans {
      @parts[i].frames == span.playing + span.held and @parts[i].held == span.held
    })
    and (every i, layer in @layers {
      every property: Property { has_keys(layer.keyframes, rig, caption, i, property) }
    })
    and (every i, layer in @layers { layer.has_own_footprint(rig, caption, i) })
}

spec fn OutLayer.has_own_footprint(self, rig: Rig, caption: Caption, index: Int) -> Bool {
  0 <= index < min(caption.footprints.size, rig.template.layers.size)
    and @width == caption.footprints[index].width
    and if rig.template.layers[index].content == :box {
      @text is none
    } else {
      @text == caption.footprints[index].text
    }
}

// They're those of `retime`, moved to where the layer is in the picture.
spec fn has_keys(
  keyframes: Map<Text, List<OutKey>>,
  rig: Rig,
  caption: Caption,
  index: Int,
  property: Property,
) -> Bool {
  if not (0 <= index < min(caption.footprints.size, rig.template.layers.size)
      and all_suit(caption.schedule.spans, rig.beats)) {
    return false
  }

  footprint = caption.footprints[index]
  offset = if property == :x { footprint.x } else if property == :y { footprint.y } else { 0 }
  written = keyframes.get(property.name) else return false
  if retime(rig, caption.schedule.spans, index, property) returns keys {
    return written.size == keys.size and every i, key in keys { written[i].spells(key, offset) }
  }

  false
}

spec fn OutKey.spells(self, key: TimedKey, offset: Int) -> Bool {
  @frame == key.frame
    and (@bezier is none) == (key.curve is none)
    and identical(@value, (key.value + F64(offset)).round_to(4))
}

pub fn Delivery.new(rig: Rig, captions: [Caption]) -> Delivery {
  // A proof can't follow the page's live values, so this is checked at each export.
  require captions.all(caption => is_timed_for(caption, rig))

  // Just the captions that are ready are exported, in order, and each at its own length.
  spec wanted = captions.filter(caption => caption.is_ready())
  claim result.captions.size == wanted.size
  claim every i, caption in wanted {
    result.captions[i].number == caption.number
      and result.captions[i].frames == caption.schedule.played_frames()
  }

  claim every i, caption in wanted { result.captions[i].describes(rig, caption) }

  // The rest are all listed as left out.
  spec flagged = captions.filter(caption => not caption.is_ready())
  claim result.left_out.size == flagged.size
  claim every i, caption in flagged { result.left_out[i].number == caption.number }

  Delivery {
    width: picture_width,
    height: picture_height,
    frame_rate: (rig.template.rate.frames, rig.template.rate.seconds),
    font: rig.template.font,
    captions: captions
      .filter(caption => caption.is_ready())
      .map(caption => OutCaption.of(rig, caption)),
    left_out: captions
      .filter(caption => not caption.is_ready())
      .map(caption => LeftOut.of(rig, caption)),
  }
}

fn is_timed_for(caption: Caption, rig: Rig) -> Bool {
  claim result == all_suit(caption.schedule.spans, rig.beats)

  if caption.schedule.spans.size != rig.beats.size { return false }
  for index, span in caption.schedule.spans {
    if not span.suits(rig.beats[index]) { return false }
  }

  true
}

fn LeftOut.of(rig: Rig, caption: Caption) -> LeftOut {
  LeftOut {
    number: caption.number,
    name: caption.words.name,
    problems: problems(caption, rig).map(problem => problem.text()),
  }
}

fn OutCaption.of(rig: Rig, caption: Caption) -> OutCaption {
  proved require all_suit(caption.schedule.spans, rig.beats)
  claim result.describes(rig, caption)

  (slot, counting) = (caption.placement.slot, rig.template.counting())
  OutCaption {
    number: caption.number,
    name: caption.words.name,
    role: caption.words.role,
    frames: caption.schedule.played_frames(),
    start: slot.map(it => counting.write(it.start)),
    end: slot.map(it => counting.write(it.end)),
    parts: List.filled_by(rig.template.parts.size, index => {
      (part, span) = (rig.template.parts[index], caption.schedule.spans[index])
      OutPart { name: part.name, kind: part.kind, frames: span.frames(), held: span.held }
    }),
    layers: List.filled_by(rig.template.layers.size, index => OutLayer.of(rig, caption, index)),
  }
}

fn OutLayer.of(rig: Rig, caption: Caption, index: Int) -> OutLayer {
  proved require all_suit(caption.schedule.spans, rig.beats)
  claim every property: Property { has_keys(result.keyframes, rig, caption, index, property) }
  claim result.has_own_footprint(rig, caption, index)

  (layer, footprint) = (rig.template.layers[index], caption.footprints[index])
  var keyframes = Map<Text, List<OutKey>>()
  for at, property in Property.all {
    invariant every done in Property.all[..at] { has_keys(keyframes, rig, caption, index, done) }

    offset = match property {
      :x => footprint.x
      :y => footprint.y
      else => 0
    }

    keyframes[property.name] =
      retime(rig, caption.schedule.spans, index, property).map(key => OutKey.of(key, offset))
  }

  OutLayer {
    name: layer.name,
    text: if layer.is_text() { footprint.text } else { none },
    is_bold: layer.is_bold,
    color: layer.color,
    anchor: layer.anchor,
    width: footprint.width,
    height: layer.height,
    radius: layer.radius,
    keyframes,
  }
}

fn OutKey.of(key: TimedKey, offset: Int) -> OutKey {
  claim result.spells(key, offset)

  OutKey {
    frame: key.frame,
    value: (key.value + F64(offset)).round_to(4),
    bezier: key.curve.map(
      curve => [1.0 / 3.0, curve.first_handle, 2.0 / 3.0, curve.second_handle].map(
        it => it.round_to(4)
      )
    ),
  }
}

pub fn Delivery.to_json_text(self) -> Text { json.encode(self) }

// There's a row for each keyframe.
pub fn Delivery.to_csv_text(self) -> Text {
  var sheet = csv.Writer.for_people(',')
  sheet.write_row([
    "caption", "name", "role", "frames", "layer", "width", "height", "property", "frame", "value",
    "bezier", "layer_number", "anchor", "frame_rate", "in", "out",
  ])
  (frames, seconds) = @frame_rate
  rate = if seconds == 1 { "{frames}" } else { "{frames}/{seconds}" }
  for caption in @captions {
    for index, layer in caption.layers { write_layer(edit sheet, caption, layer, index + 1, rate) }
  }

  // Without a byte-order mark, Excel garbles the accents in people's names.
  "\u{feff}{sheet.take_text()}"
}

fn write_layer(
  edit sheet: csv.Writer,
  caption: OutCaption,
  layer: OutLayer,
  number: Int,
  rate: Str,
) {
  before: List<Text> = [
    "{caption.number}",
    caption.name,
    caption.role,
    "{caption.frames}",
    layer.name,
    "{layer.width}",
    "{layer.height}",
  ]
  after: List<Text> = [
    "{number}",
    layer.anchor.name,
    rate,
    caption.start else "",
    caption.end else "",
  ]
  for property, keys in layer.keyframes {
    for key in keys {
      bezier = key.bezier.map(handles => handles.map(it => "{it}").join(" ")) else ""
      sheet.write_row(copy before + [property, "{key.frame}", "{key.value}", bezier] + copy after)
    }
  }
}
