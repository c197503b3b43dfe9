// The keyframes of one property of one layer, on the template's own timeline.
import ./curve { Curve, Piece }

pub table Ease | label: Str  | first_handle: F64 | second_handle: F64 {
  linear       | "Linear"    | 1.0 / 3.0         | 2.0 / 3.0
  ease_in      | "Ease in"   | 0.0               | 0.0
  ease_out     | "Ease out"  | 1.0               | 1.0
  smooth       | "Smooth"    | 0.0               | 1.0
  overshoot    | "Overshoot" | 1.6               | 1.0
  wind_up      | "Wind up"   | 0.0               | -0.6
}

pub fn Ease.curve(self) -> Curve {
  Curve { first_handle: @first_handle, second_handle: @second_handle }
}

// A value is in pixels, percent or degrees. The limit is several screens away.
pub const largest_value = 9999
pub type Value = Int where -largest_value <= it <= largest_value, "Enter a number up to 9,999."

// `ease` shapes the move that arrives at this keyframe, unless a split has left that move with just
// a `piece` of it.
pub data Keyframe { frame: Int, value: Value, ease: Ease = :smooth, piece: Piece? = none }

// The shape of the move that arrives here from another value.
pub fn Keyframe.curve_from(self, from: Value) -> Curve {
  @piece.map(piece => piece.curve_over(F64(@value - from))) else @ease.curve()
}

// This is none if no ease has the move's shape. Any piece of a straight line is still straight.
pub fn Keyframe.whole_ease(self) -> Ease? {
  if @piece is none or @ease == :linear { @ease } else { none }
}

pub fn Keyframe.with_ease(self, ease: Ease) -> Keyframe { Keyframe { ..self, ease, piece: none } }

// `still` is the property's value for as long as it has no keyframes.
pub data Track { still: Value = 0, keys: List<Keyframe> = [] }
  where every i in 1..keys.size { keys[i - 1].frame < keys[i].frame }

pub fn Track.is_animated(self) -> Bool { not @keys.is_empty() }

pub fn Track.key_at(self, frame: Int) -> Keyframe? { @keys.first_where(key => key.frame == frame) }

// A new keyframe takes the ease of the move that it interrupts.
pub fn Track.ease_at(self, frame: Int) -> Ease {
  @keys.first_where(key => key.frame >= frame)?.ease else :smooth
}

// The value that the latest keyframe has left, whatever move may have begun since.
pub fn Track.settled_at(self, frame: Int) -> Value {
  if @keys.last_where(key => key.frame <= frame) is some(key) { return key.value }
  @keys.first()?.value else @still
}

// Adds a keyframe, in place of any that's on the same frame.
// allow(slow-guard): a track has a handful of keyframes.
pub fn Track.put(edit self, key: Keyframe) {
  before = @keys.filter(other => other.frame < key.frame)
  after = @keys.filter(other => other.frame > key.frame)
  @keys = before + [key] + after
}

// Removing the only keyframe leaves the property at that value.
pub fn Track.remove(edit self, frame: Int) {
  removed = @key_at(frame) else return
  @keys = @keys.filter(key => key.frame != frame)
  if @keys.is_empty() { @still = removed.value }
}

// Slides a keyframe toward `to`, stopping short of its neighbors. Returns where it ends up.
pub fn Track.slide(edit self, from: Int, to: Int) -> Int {
  at = @keys.find_where(key => key.frame == from) else return from
  earliest = if at > 0 { @keys[at - 1].frame + 1 } else { 0 }
  var frame = max(to, earliest)
  if @keys.get(at + 1) is some(next) { frame = min(frame, next.frame - 1) }
  @keys[at].frame = frame
  frame
}

// Adds to the keyframe that's on this frame or, if there's none, to the whole track.
pub fn Track.raise(edit self, frame: Int, amount: Int) {
  is_whole = @key_at(frame) is none
  if not @is_animated() { @still = raised(@still, amount) }
  @keys = @keys.map(key => if is_whole or key.frame == frame {
    Keyframe { ..key, value: raised(key.value, amount) }
  } else {
    key
  })
}

fn raised(value: Value, amount: Int) -> Value {
  (value + amount).clamp(-largest_value, largest_value)
}

// A part owns the keyframes that its moves arrive at: those after its start, up to its very end.
pub fn Track.keys_in(self, start: Int, frames: Int) -> List<Keyframe> {
  @keys.filter(key => start < key.frame <= start + frames)
}

// Spreads a part's keyframes over a new length, and moves the later ones along. Keyframes that
// would land on one frame are kept a frame apart.
pub fn Track.respace(edit self, start: Int, old_frames: Int, new_frames: Int) {
  require new_frames >= @keys_in(start, old_frames).size

  owned = @keys_in(start, old_frames)
  var keys = @keys.filter(key => key.frame <= start), offset = 0
  for index, key in owned {
    nearest = ((key.frame - start) * new_frames + old_frames / 2) / old_frames
    offset = nearest.clamp(offset + 1, new_frames - (owned.size - 1 - index))
    keys.push(Keyframe { ..key, frame: start + offset })
  }

  @keys = keys + @shifted_after(start + old_frames, new_frames - old_frames)
}

// Takes out a part's keyframes, and closes the gap. What follows goes on from the part before, or
// stays as it was if there's none.
// allow(slow-guard): a track has a handful of keyframes.
pub fn Track.cut_out(edit self, start: Int, frames: Int) {
  is_first = start == 0
  @still = @settled_at(if is_first { frames } else { start })
  var earlier = @keys.filter(key => not is_first and key.frame <= start)
  later = @shifted_after(start + frames, -frames)

  // The next move still needs a value to start from.
  if earlier.is_empty() and 0 < later.size < @keys.size {
    earlier.push(Keyframe { frame: start, value: @still })
  }

  @keys = earlier + later
}

fn Track.shifted_after(self, frame: Int, distance: Int) -> List<Keyframe> {
  @keys.filter(key => key.frame > frame).map(key => Keyframe { ..key, frame: key.frame + distance })
}
