// Measures text with the browser's own fonts, so that widths are right for any script.
import browser
import ../rules/direction { Direction }
import ../rules/geometry { Measured, TextWidth }
import ../rules/template { Words }

// `font` is written as in CSS, and the answer is in pixels.
pub port Ruler {
  width(font: Str, text: Str) -> F64
}

pub data CanvasRuler {}

pub CanvasRuler is Ruler {
  fn width(self, font: Str, text: Str) -> F64 {
    pen = OffscreenCanvas(1, 1).get_context("2d") else panic("a new canvas can be drawn on")
    pen.font = font
    pen.direction = if Direction.of(text) == :rtl { :rtl } else { :ltr }

    // Without these, a canvas measures word by word, and misses the kerning round a space.
    pen.font_kerning = :normal
    pen.text_rendering = :geometric_precision
    pen.measure_text(text).width
  }
}

// A font's name as CSS takes it, with what to use if this device hasn't got it.
pub fn font_family(font: Str, fallback: Str = "sans-serif") -> Text {
  name = font.replace("\"", "").replace("\\", "")
  "\"{name.trim()}\", {fallback}"
}

// The widths of some texts in one font.
pub type Widths {
  font: Text = "",
  pub readonly has_font: Bool = false,
  known: Map<Text, TextWidth> = Map(),
}

pub fn Widths.new() -> Widths { Widths {} }

// Returns the widths of just these words, and measures only those that aren't known yet.
pub fn Widths.covering(self, font: Str, all_words: [Words]) -> Widths {
  var known = Map<Text, TextWidth>()
  for words in all_words {
    for text in [words.name, words.role] {
      remembered = if font == @font { @known.get(text) } else { none }
      known[text] = remembered else measure(font, text)
    }
  }

  Widths { font, has_font: if font == @font { @has_font } else { is_installed(font) }, known }
}

// A browser won't say which fonts it has, but only a missing one lets the fallback matter.
fn is_installed(font: Str) -> Bool {
  Ruler.width("100px {font_family(font, fallback: "serif")}", "Illimitable")
    == Ruler.width("100px {font_family(font, fallback: "monospace")}", "Illimitable")
}

fn measure(font: Str, text: Str) -> TextWidth {
  TextWidth {
    regular: Ruler.width("1000px {font_family(font)}", text) / 1000.0,
    bold: Ruler.width("bold 1000px {font_family(font)}", text) / 1000.0,
  }
}

pub fn Widths.of(self, words: Words) -> Measured {
  Measured {
    words,
    name: @known.get(words.name) else panic("every name is measured as it's entered"),
    role: @known.get(words.role) else panic("every role is measured as it's entered"),
  }
}
