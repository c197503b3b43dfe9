// Finished templates to start from.
import colors { Color }
import ./entry { Entry }
import ./layer { Anchor, Content, Layer, Pixels, Tie }
import ./roster { read_list }
import ./template { Part, Template, Words }

pub table Preset | label: Str {
  newsroom       | "Newsroom"
  documentary    | "Documentary"
  podcast        | "Podcast"
  blank          | "Not animated yet"
}

pub fn Preset.template(self) -> Template {
  match self {
    :newsroom => newsroom()
    :documentary => documentary()
    :podcast => podcast()
    :blank => blank()
  }
}

const sample = Words { name: "Amara Okafor", role: "Marine biologist" }

fn hex(code: Str) -> Color { colors.parse(code) else panic("{code} is a color") }

fn text(
  id: Int,
  content: Content,
  color: Str,
  size: Pixels,
  inside: Int? = none,
  anchor: Anchor = :left,
) -> Layer {
  is_bold = content == :name_text
  Layer {
    id,
    name: content.label,
    content,
    color: hex(color),
    anchor,
    height: size,
    is_bold,
    background: inside,
  }
}

fn box(
  id: Int,
  name: Str,
  color: Str,
  size: (Pixels, Pixels),
  fits: Tie = :nothing,
  anchor: Anchor = :left,
  radius: Pixels = 0,
) -> Layer {
  Layer {
    id,
    name,
    content: :box,
    color: hex(color),
    anchor,
    height: size.1,
    width: size.0,
    fits,
    radius,
  }
}

pub fn newsroom() -> Template {
  (red, navy, white) = ("#e5383b", "#101c3a", "#ffffff")
  circle = box(3, "Dot", red, (20, 20), anchor: :center, radius: 10)
  dot = Layer { ..circle, follows: :name_text }.at(78, 0)
  Template {
    parts: [
      Part { name: "Entrance", kind: :fixed, frames: 20 },
      Part { name: "Underline", kind: :stretch, frames: 25 },
      Part { name: "Pulse", kind: :repeat, frames: 30 },
      Part { name: "Exit", kind: :fixed, frames: 15 },
    ],
    layers: [
      text(1, :name_text, navy, 68, inside: 6)
        .moving(:x, (6, 0), (18, 36), :ease_out)
        .moving(:opacity, (6, 0), (16, 100), :ease_out)
        .moving(:opacity, (75, 100), (82, 0), :smooth),
      text(2, :role_text, white, 40, inside: 7)
        .at(36, 92)
        .moving(:opacity, (13, 0), (20, 100), :ease_out)
        .moving(:opacity, (75, 100), (79, 0), :smooth),
      dot
        .moving(:scale, (12, 0), (20, 100), :overshoot)
        .moving(:scale, (75, 100), (80, 0), :ease_in),
      Layer { ..dot, id: 4, name: "Ripple" }
        .moving(:scale, (45, 100), (69, 340), :ease_out)
        .moving(:opacity, (45, 0), (47, 70), :linear)
        .moving(:opacity, (47, 70), (69, 0), :linear),
      box(5, "Underline", red, (122, 8), fits: :name_text)
        .at(0, 54)
        .moving(:wipe, (20, 0), (45, 100), :smooth)
        .moving(:wipe, (78, 100), (89, 0), :ease_in),
      box(6, "Name plate", white, (122, 116), fits: :name_text)
        .moving(:wipe, (0, 0), (14, 100), :ease_out)
        .moving(:wipe, (78, 100), (89, 0), :ease_in),
      box(7, "Role strip", navy, (72, 68), fits: :role_text)
        .at(0, 92)
        .moving(:wipe, (6, 0), (18, 100), :ease_out)
        .moving(:wipe, (75, 100), (86, 0), :ease_in),
    ],
    sample,
    origin_x: 160,
    origin_y: 840,
  }
}

fn documentary() -> Template {
  Template {
    parts: [
      Part { name: "Entrance", kind: :fixed, frames: 24 },
      Part { name: "Slow line", kind: :stretch, frames: 25 },
      Part { name: "Exit", kind: :fixed, frames: 16 },
    ],
    layers: [
      text(1, :name_text, "#ffffff", 76, inside: 4, anchor: :center)
        .moving(:y, (4, -14), (22, -44), :ease_out)
        .moving(:opacity, (4, 0), (20, 100), :smooth)
        .moving(:opacity, (49, 100), (60, 0), :smooth),
      text(2, :role_text, "#f0d9a8", 44, inside: 4, anchor: :center)
        .moving(:y, (10, 36), (24, 56), :ease_out)
        .moving(:opacity, (10, 0), (24, 100), :smooth)
        .moving(:opacity, (49, 100), (57, 0), :smooth),
      box(3, "Line", "#f0d9a8", (40, 3), fits: :wider_text, anchor: :center)
        .at(0, 14)
        .moving(:wipe, (24, 0), (49, 100), :ease_out)
        .moving(:wipe, (49, 100), (61, 0), :smooth),
      box(4, "Shade", "#0a0d18", (160, 224), fits: :wider_text, anchor: :center, radius: 6)
        .moving(:opacity, (0, 0), (14, 62), :smooth)
        .moving(:opacity, (53, 62), (64, 0), :smooth),
    ],
    sample,
    origin_x: 960,
    origin_y: 880,
    font: "Times New Roman",
  }
}

fn podcast() -> Template {
  Template {
    parts: [
      Part { name: "Pop in", kind: :fixed, frames: 20 },
      Part { name: "Sound bars", kind: :repeat, frames: 18 },
      Part { name: "Pop out", kind: :fixed, frames: 16 },
    ],
    layers: [
      text(1, :name_text, "#24104f", 64, inside: 8)
        .at(96, 0)
        .moving(:wipe, (10, 0), (19, 100), :ease_out)
        .moving(:wipe, (38, 100), (44, 0), :ease_in),
      text(2, :role_text, "#ffffff", 36, inside: 7)
        .at(98, 80)
        .moving(:opacity, (15, 0), (20, 100), :ease_out)
        .moving(:opacity, (38, 100), (41, 0), :linear),
      sound_bar(0, tallest: 68),
      sound_bar(1, tallest: 100),
      sound_bar(2, tallest: 68),
      box(6, "Badge", "#ff4f9a", (144, 144), anchor: :center, radius: 44)
        .moving(:scale, (0, 0), (10, 100), :overshoot)
        .moving(:rotation, (0, -90), (12, 0), :overshoot)
        .moving(:scale, (45, 100), (53, 0), :wind_up),
      box(7, "Role tag", "#24104f", (56, 60), fits: :role_text, radius: 30)
        .at(70, 80)
        .moving(:scale, (11, 0), (19, 100), :overshoot)
        .moving(:scale, (38, 100), (45, 0), :wind_up),
      box(8, "Name pill", "#ffe14d", (146, 120), fits: :name_text, radius: 60)
        .moving(:wipe, (6, 0), (18, 100), :ease_out)
        .moving(:wipe, (39, 100), (47, 0), :ease_in),
    ],
    sample,
    origin_x: 230,
    origin_y: 850,
  }
}

// A bar lies on its side, so that a wipe from its center makes it taller and shorter.
fn sound_bar(index: Int, tallest: Pixels) -> Layer {
  (start, peak, end) = (20 + 3 * index, 26 + 3 * index, 32 + 3 * index)
  var bar = box(3 + index, "Bar {index + 1}", "#ffffff", (tallest, 16), anchor: :center, radius: 8)
  bar.change_track(:rotation, track => track.still = 90)
  bar.at(28 * (index - 1), 0)
    .moving(:wipe, (start, 45), (peak, 100), :smooth)
    .moving(:wipe, (peak, 100), (end, 45), :smooth)
    .moving(:scale, (5 + index, 0), (12 + index, 100), :overshoot)
    .moving(:scale, (43, 100), (48, 0), :ease_in)
}

fn blank() -> Template {
  Template {
    parts: [
      Part { name: "Entrance", kind: :fixed, frames: 15 },
      Part { name: "Hold", kind: :stretch, frames: 50 },
      Part { name: "Exit", kind: :fixed, frames: 15 },
    ],
    layers: [
      text(1, :name_text, "#ffffff", 64, inside: 3).at(40, -28),
      text(2, :role_text, "#c9d4ea", 40, inside: 3).at(40, 40),
      box(3, "Background", "#101c3a", (80, 180), fits: :wider_text),
    ],
    sample,
    origin_x: 160,
    origin_y: 880,
  }
}

const example_text: Str = embed "example_list.csv"

// These forty people are made up. A few of their captions are wrong on purpose.
pub fn example_list() -> List<Entry> {
  example = read_list(example_text) catch _ { panic("the example is well formed") }
  example.entries
}
