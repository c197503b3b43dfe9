// A name or a role outside the picture, which runs its own way whatever is round it.
import ../rules/direction { Direction }
import ../rules/report { Sentence }

pub view Words(text: Str) {
  <bdi dir={Direction.of(text).name}>{text}</bdi>
}

pub view Saying(sentence: Sentence) {
  {sentence.before}
  if not sentence.name.is_empty() { <Words text={sentence.name}/> }
  {sentence.after}
}
