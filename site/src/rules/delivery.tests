// These read the exported files as someone else's script would, going by README.md alone.
import ./layer { Layer }
import ./model { limited_pose }
import ./presets { Preset }
import ./rate { Rate }
import ./rig { Pose }
import ./samples { Edit, edited, measured, plain, with_role }
import ./splitting { split_part }
import ./template { Template }
import ./track { Ease }

data ReadFile { captions: List<ReadCaption>, left_out: List<ReadNumber> }
data ReadNumber { number: Int }
data ReadCaption { number: Int, frames: Int, parts: List<ReadPart>, layers: List<ReadLayer> }
data ReadPart { kind: Text, frames: Int, held: Int }

data ReadLayer {
  name: Text,
  width: Int,
  height: Int,
  anchor: Text,
  keyframes: Map<Text, List<ReadKey>>,
}

data ReadKey { frame: Int, value: F64, bezier: List<F64> = [] }
ReadFile is Json

const properties: List<Text> = ["x", "y", "wipe", "scale", "rotation", "opacity"]

fn curve(first_handle: F64, second_handle: F64, along: F64) -> F64 {
  var points = [0.0, first_handle, second_handle, 1.0]
  for count in reverse 1..4 {
    for i in 0..count { points[i] += (points[i + 1] - points[i]) * along }
  }

  points[0]
}

// As CSS does, this searches for the point of the curve that's at this time.
fn cubic_bezier(handles: [F64], time: F64) -> F64 {
  var low = 0.0, high = 1.0
  for _ in 0..30 {
    middle = (low + high) / 2.0
    if curve(handles[0], handles[2], middle) <= time { low = middle } else { high = middle }
  }

  curve(handles[1], handles[3], low)
}

// The share of a move by which rounding its handles to four decimals can shift it. A split half
// may be much steeper than any ease, and then it also matters that 0.3333 isn't quite a third.
fn leeway(handles: [F64]) -> F64 {
  (first, second) = (handles[1], handles[3])
  is_ease = Ease.all.any(
    it => it.first_handle.round_to(4) == first and it.second_handle.round_to(4) == second
  )
  if is_ease { return 0.00005 }
  0.00005 + 0.00003 * max(first.abs(), max((second - first).abs(), (1.0 - second).abs()))
}

// Returns the value at a frame, and the leeway for the move that's under way.
fn play(keys: [ReadKey], frame: Int) -> (F64, F64) {
  at = keys.find_last_where(key => key.frame <= frame) else panic("there's a keyframe at 0")
  if keys[at].bezier.is_empty() { return (keys[at].value, 0.0) }
  time = F64(frame - keys[at].frame) / F64(keys[at + 1].frame - keys[at].frame)
  distance = keys[at + 1].value - keys[at].value
  handles = keys[at].bezier
  (keys[at].value + distance * cubic_bezier(handles, time), distance.abs() * leeway(handles))
}

fn values(pose: Pose) -> List<F64> {
  [pose.x, pose.y, pose.wipe, pose.scale, pose.rotation, pose.opacity]
}

fn expect_playback(rig: Rig, caption: Caption, read: ReadCaption) {
  expect read.layers.map(it => (it.name, it.height))
    == rig.template.layers.map(it => (it.name, Int(it.height)))
  expect read.layers.map(it => it.width) == caption.footprints.map(it => it.width)
  for frame in 0..read.frames {
    for index, pose in rig.scene(caption.schedule.spans, frame) {
      footprint = caption.footprints[index]
      shown = values(Pose { ..pose, x: F64(footprint.x) + pose.x, y: F64(footprint.y) + pose.y })
      played = properties.map(name => play(read.layers[index].keyframes[name], frame))
      for at, value in values(limited_pose(played.map(it => it.0))) {
        // Values and handles are written to four decimals, and a handle is a share of its move.
        expect (value - shown[at]).abs() <= 0.0001 + played[at].1
      }
    }
  }
}

fn expect_parts(template: Template, read: ReadCaption) {
  expect read.parts.map(it => it.kind) == template.parts.map(it => "{it.kind.name}")
  var end = 0
  for index, part in read.parts {
    drawn = template.parts[index].frames
    end += part.frames
    expect match part.kind {
      "fixed" => part.frames == drawn and part.held == 0
      "repeat" => (part.frames - part.held) % drawn == 0 and part.held < drawn
      else => part.held == 0
    }

    for layer in read.layers {
      for _, keys in layer.keyframes {
        expect every frame in end - part.held..end { play(keys, frame) == play(keys, end - 1) }
      }
    }
  }

  expect end == read.frames
}

// Layers may share a name, so they're told apart by their numbers.
fn layers_in(rows: [List<Text>], caption: Caption) -> List<ReadLayer> {
  var layers = List<ReadLayer>()
  for row in rows.filter(it => it[0] == "{caption.number}") {
    expect row[1] == caption.words.name and row[2] == caption.words.role
    expect row[3].to_int() == caption.schedule.frames
    if whole(row[11]) > layers.size {
      (width, height) = (whole(row[5]), whole(row[6]))
      layers.push(ReadLayer { name: row[4], width, height, anchor: row[12], keyframes: Map() })
    }

    bezier = row[10].words().list().map(it => number(it))
    key = ReadKey { frame: whole(row[8]), value: number(row[9]), bezier }
    layers[whole(row[11]) - 1].keyframes.get_or_insert(row[7], []).push(key)
  }

  layers
}

fn whole(cell: Str) -> Int { cell.to_int() else panic("{cell} should be a whole number") }
fn number(cell: Str) -> F64 { cell.to_float() else panic("{cell} should be a number") }

// Each caption takes the longer screen time that it's offered, so that more of them are ready.
fn captions_for(rig: Rig, frames: Int) -> List<Caption> {
  [(1, measured("Ada", "Poet, \"retired\"")), (2, measured("")), (3, measured("Zoë Li"))].map(
    ((number, text)) => {
      asked = frames * number
      Caption(number, rig, text, Caption(number, rig, text, asked).time_needed(rig) else asked)
    }
  )
}

// Returns how many captions were exported.
fn expect_files(template: Template, frames: Int) -> Int {
  rig = Rig(template)
  captions = captions_for(rig, frames)
  delivery = Delivery(rig, captions)
  file = json.decode<ReadFile>(delivery.to_json_text())
  rows = csv.rows(delivery.to_csv_text(), ',')
  (ready, flagged) =
    (captions.filter(it => it.is_ready()), captions.filter(it => not it.is_ready()))
  expect file.captions.map(it => it.number) == ready.map(it => it.number)
  expect file.left_out.map(it => it.number) == flagged.map(it => it.number)
  for caption in flagged { expect layers_in(rows, caption).is_empty() }
  for index, caption in ready {
    read = file.captions[index]
    expect read.frames == caption.schedule.frames
    expect_playback(rig, caption, read)
    expect_parts(template, read)
    expect layers_in(rows, caption) == read.layers
  }

  ready.size
}

test "both files play back as the page showed them" (edits: List<Edit>, frames: u8) {
  _ = expect_files(edited(edits), 1 + frames / 2)
}

test "so do a cycle that jumps back, and a move from far off the picture" (ease: Ease) {
  var template = plain()
  template.layers[0] = template.layers[0].moving(:x, (0, -9999), (10, 0), ease)
  template.layers[1] = template.layers[1].moving(:rotation, (30, 0), (50, -9999), ease)
  expect expect_files(template, 115) == 2
}

test "so does each preset" (preset: Preset) { expect expect_files(preset.template(), 125) == 2 }

// What the first exported caption's keyframes play for a property of its layer, in its first
// frames.
fn exported(template: Template, layer: Int, property: Str, frames: Int) -> List<F64> {
  rig = Rig(template)
  file = json.decode<ReadFile>(Delivery(rig, captions_for(rig, 125)).to_json_text())
  List.filled_by(frames, frame => play(file.captions[0].layers[layer].keyframes[property], frame).0)
}

test "Podcast's badge is exported as it was before a split" {
  var template = Preset.podcast.template()
  split_part(edit template, 3)
  scales = exported(template, 5, "scale", 7)
  expect scales[3].round() == 92.0 and scales[6].round() == 111.0
  expect expect_files(template, 125) == 2
}

test "so is any move" (ease: Ease, distance: i8, frame: u8) {
  var template = plain()
  template.layers[1] =
    template.layers[1].moving(:x, (0, Int(distance) * each(1, 70)), (10, 0), ease)
  before = exported(template, 1, "x", 11)
  split_part(edit template, frame % 10)
  for index, value in exported(template, 1, "x", 11) { expect (value - before[index]).abs() <= 1.0 }
  expect expect_files(template, 125) == 2
}

test "the JSON has the picture, the font, the rate, and how each layer looks" {
  var template = Template { ..with_role(), font: "Georgia", rate: :ntsc_30 }
  template.layers[0].is_bold = true
  template.layers[1] = Layer { ..template.layers[1], anchor: :center, radius: 5 }
  rig = Rig(template)
  file = json.parse(Delivery(rig, [Caption(1, rig, measured("Ada", "Poet"), 115)]).to_json_text())
  expect fields(file.root(), ["width", "height", "frame_rate", "font"])
    == `1920 1080 [30000,1001] "Georgia"`
  layers = file.at("captions").item(0).at("layers")
  expect [0, 1, 2, 3].map(index => fields(layers.item(index), [
    "text", "is_bold", "color", "anchor", "radius",
  ]))
    == [
      `"Ada" true "#ffffff" "left" 0`,
      `false "#ffffff" "center" 5`,
      `false "#000050" "left" 0`,
      `"Poet" false "#ffffff" "left" 0`,
    ]
}

test "every row of the CSV ends with the frame rate, and no timecodes if there's no place" {
  (rate, written) = each((Rate.fps_25, "25"), (Rate.fps_60, "60"), (Rate.ntsc_24, "24000/1001"))
  rig = Rig(Template { ..plain(), rate })
  rows = csv.rows(Delivery(rig, captions_for(rig, 125)).to_csv_text(), ',')
  expect rows.size > 1 and rows[1..].all(row => row[13..] == [written, "", ""])
}

fn fields(object: json.Node, names: [Str]) -> Text {
  names.filter_map(name => object.get(name)?.json()).join(" ")
}
