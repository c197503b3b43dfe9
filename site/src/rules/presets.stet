// Finished templates to start from.
import colors { Color }
import ./layer { Layer }
import ./roster { Entry, read_list }
import ./template { Part, Template, Words }

fn hex(text: Str) -> Color { colors.parse(text) else panic("{text} is a color") }

pub fn newsroom() -> Template {
  (red, navy, white) = (hex("#e5383b"), hex("#101c3a"), hex("#ffffff"))
  dot = Layer {
    id: 3,
    name: "Dot",
    content: :box,
    color: red,
    anchor: :center,
    height: 20,
    width: 20,
    radius: 10,
    follows: :name_text,
  }.at(78, 0)

  Template {
    parts: [
      Part { name: "Entrance", kind: :fixed, frames: 20 },
      Part { name: "Underline", kind: :stretch, frames: 25 },
      Part { name: "Pulse", kind: :repeat, frames: 30 },
      Part { name: "Exit", kind: :fixed, frames: 15 },
    ],
    layers: [
      Layer {
        id: 1,
        name: "Name",
        content: :name_text,
        color: navy,
        height: 68,
        is_bold: true,
        background: 6,
      }
        .moving(:x, (6, 0), (18, 36), :ease_out)
        .moving(:opacity, (6, 0), (16, 100), :ease_out)
        .moving(:opacity, (75, 100), (82, 0), :smooth),
      Layer {
        id: 2,
        name: "Role",
        content: :role_text,
        color: white,
        height: 40,
        background: 7,
      }.at(36, 92)
        .moving(:opacity, (13, 0), (20, 100), :ease_out)
        .moving(:opacity, (75, 100), (79, 0), :smooth),
      dot
        .moving(:scale, (12, 0), (20, 100), :overshoot)
        .moving(:scale, (75, 100), (80, 0), :ease_in),
      Layer { ..dot, id: 4, name: "Ripple" }
        .moving(:scale, (45, 100), (69, 340), :ease_out)
        .moving(:opacity, (45, 0), (47, 70), :linear)
        .moving(:opacity, (47, 70), (69, 0), :linear),
      Layer {
        id: 5,
        name: "Underline",
        content: :box,
        color: red,
        height: 8,
        width: 122,
        fits: :name_text,
      }.at(0, 54)
        .moving(:wipe, (20, 0), (45, 100), :smooth)
        .moving(:wipe, (78, 100), (89, 0), :ease_in),
      Layer {
        id: 6,
        name: "Name plate",
        content: :box,
        color: white,
        height: 116,
        width: 122,
        fits: :name_text,
      }
        .moving(:wipe, (0, 0), (14, 100), :ease_out)
        .moving(:wipe, (78, 100), (89, 0), :ease_in),
      Layer {
        id: 7,
        name: "Role strip",
        content: :box,
        color: navy,
        height: 68,
        width: 72,
        fits: :role_text,
      }.at(0, 92)
        .moving(:wipe, (6, 0), (18, 100), :ease_out)
        .moving(:wipe, (75, 100), (86, 0), :ease_in),
    ],
    sample: Words { name: "Amara Okafor", role: "Marine biologist" },
    origin_x: 160,
    origin_y: 840,
  }
}

const example_text: Str = embed "example_list.csv"

// These forty people are made up. A few of their captions are wrong on purpose.
pub fn example_list() -> List<Entry> {
  read_list(example_text) catch _ { panic("the example is well formed") }
}
