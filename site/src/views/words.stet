// A name or a role outside the picture, which runs its own way whatever is round it.
import ../rules/direction { Direction }

pub view Words(text: Str) {
  <bdi dir={Direction.of(text).name}>{text}</bdi>
}

// A sentence that may give this name, in brackets.
pub view Mentioning(sentence: Str, name: Str) {
  (before, rest) = sentence.cut_text("({name})")

  if rest is some(after) { "{before}(" <Words text={name}/> "){after}" } else { {sentence} }
}
