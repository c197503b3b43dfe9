// Which way a name or a role runs. It only sets the order of the words, and never where they are.
import unicode

// These are spelled as HTML, SVG and a canvas spell them.
pub type Direction = ltr | rtl

// A text runs as its first letter does, or left to right if it has none.
pub fn Direction.of(text: Str) -> Direction {
  for character in text.chars {
    if unicode.is_letter(character) { return direction_of_letter(character) }
  }

  :ltr
}

// Unicode keeps these ranges for the scripts that are written from right to left.
table direction_of_letter(letter: Char) -> Direction {
  '\u{590}'..='\u{8ff}'     => :rtl
  '\u{fb1d}'..='\u{fdff}'   => :rtl
  '\u{fe70}'..='\u{feff}'   => :rtl
  '\u{10800}'..='\u{10fff}' => :rtl
  '\u{1e800}'..='\u{1efff}' => :rtl
  else                      => :ltr
}
