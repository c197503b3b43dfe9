// Shares a caption's frames among the parts of its template. This file knows nothing of layers or
// text, only of how long things last.
part proofs/timing

// A `hold` is a stretchable part in which nothing moves, and a `drift` is one in which something
// does. A `cycle` is a repeating part.
pub type Pace = fixed | hold | drift | cycle

// A part lasts at most a minute at the highest frame rate.
pub const longest_part = 3600
pub type Length = Int where 1 <= it <= longest_part, "A part lasts from 1 to 3,600 frames."

pub type Limit = Int where it >= 0, "A limit can't be less than 0 frames."

// A part of the template, as far as timing goes. `frames` is how long the designer drew it, and
// `longest` is the most that a caption may give it. Only a stretchable part has such a limit, and
// keeping to it never speeds a move up.
pub data Beat { pace: Pace, frames: Length, longest: Limit? = none }
  where longest is none or pace == :hold or (pace == :drift and (longest else 0) >= frames)

// What one part gets in a caption. It plays for `playing` frames, and is then still for `held`.
pub data Span { playing: Int, held: Int = 0 }

pub fn Span.frames(self) -> Int { @playing + @held }

// These are the rules for one part of one caption.
pub fn Span.suits(self, beat: Beat) -> Bool {
  match beat.pace {
    :fixed => @playing == beat.frames and @held == 0
    :hold => @playing >= 0 and @held == 0
    :drift => @playing >= beat.frames and @held == 0
    :cycle => @playing >= 0 and @playing % beat.frames == 0 and 0 <= @held < beat.frames
  }
}

// The limit that this span is past, if it is.
fn Span.limit_passed(self, beat: Beat) -> Limit? {
  if beat.longest is some(limit) and @playing > limit { limit } else { none }
}

pub spec fn all_suit(spans: [Span], beats: [Beat]) -> Bool {
  spans.size == beats.size and every i, span in spans { span.suits(beats[i]) }
}

// The frame of a caption at which the part with this index begins.
pub spec fn first_frame(spans: [Span], part: Int) -> Int {
  if 0 <= part <= spans.size { spans[..part].sum(span => span.playing + span.held) } else { 0 }
}

// Whether this frame of a caption is `offset` frames into the part with this index.
pub spec fn is_at(spans: [Span], frame: Int, part: Int, offset: Int) -> Bool {
  0 <= part < spans.size
    and 0 <= offset < spans[part].playing + spans[part].held
    and frame == first_frame(spans, part) + offset
}

pub spec fn is_held(spans: [Span], frame: Int, part: Int) -> Bool {
  offset = frame - first_frame(spans, part)
  is_at(spans, frame, part, offset) and offset >= spans[part].playing
}

// A long caption makes every flexible part grow. A shorter one takes frames from the holds, and
// only when they're gone does it give up its cycles.
type Squeeze = grow | trim_holds | drop_cycles

table kept(squeeze: Squeeze, pace: Pace, frames: Length) -> Int {
  :trim_holds  | :hold           | _ => 0
  :drop_cycles | :hold or :cycle | _ => 0
  _            | _               | _ => frames
}

// The frames that no part has kept are shared in proportion to these.
table weight(squeeze: Squeeze, pace: Pace, frames: Length) -> Int {
  :grow        | :hold or :drift or :cycle | _ => frames
  :trim_holds  | :hold                     | _ => frames
  :drop_cycles | :cycle                    | _ => frames
  _            | _                         | _ => 0
}

fn total_kept(beats: [Beat], squeeze: Squeeze) -> Int {
  beats.sum(beat => kept(squeeze, beat.pace, beat.frames))
}

fn total_weight(beats: [Beat], squeeze: Squeeze) -> Int {
  beats.sum(beat => weight(squeeze, beat.pace, beat.frames))
}

// The fewest frames that a caption can have without anything in it being sped up.
pub fn shortest(beats: [Beat]) -> Int {
  beats.sum(beat => if beat.pace is :fixed | :drift { beat.frames } else { 0 })
}

pub fn can_stretch(beats: [Beat]) -> Bool { beats.any(beat => beat.pace != :fixed) }

// The most frames that a caption can have, provided that every flexible part has a limit.
pub fn longest(beats: [Beat]) -> Int {
  // So `lay_out` never refuses this length, or the shortest.
  claim shortest(beats) <= result == total_of_limits(beats)

  beats.sum(beat => beat.longest else beat.frames)
}

spec fn total_of_limits(beats: [Beat]) -> Int { beats.sum(beat => beat.longest else beat.frames) }

// Every part is fixed or has a limit, and together they can't fill this many frames.
pub spec fn is_too_long(beats: [Beat], duration: Int) -> Bool {
  (every beat in beats { beat.pace == :fixed or beat.longest is not none })
    and duration > total_of_limits(beats)
}

// Gives each beat its span in a caption of `duration` frames. Returns none if that would mean
// speeding something up, lengthening a fixed part or passing a limit.
pub fn lay_out(beats: [Beat], duration: Int) -> List<Span>? {
  claim (result is none) == (duration < shortest(beats) or is_too_long(beats, duration))
  claim if result is some(spans) {
    spans.size == beats.size and spans.sum(span => span.frames()) == duration
  }

  claim if result is some(spans) {
    every i in 0..beats.size { spans[i].suits(beats[i]) }
  }

  claim if result is some(spans) {
    every i, beat in beats {
      if beat.longest is some(limit) { spans[i].playing + spans[i].held <= limit }
    }
  }

  // Limits change nothing unless a part would pass its own, and then that part gets just its limit.
  claim if every beat in beats { beat.longest is none } {
    result == lay_out_without_limits(beats, duration)
  }

  claim if lay_out_without_limits(beats, duration) is some(first)
      and every i, beat in beats { first[i].playing <= (beat.longest else first[i].playing) } {
    result == first
  }

  claim if lay_out_without_limits(beats, duration) is some(first) and result is some(spans) {
    every i, beat in beats {
      if beat.longest is some(limit) and first[i].playing > limit { spans[i].playing == limit }
    }
  }

  first = try lay_out_without_limits(beats, duration)
  if not passes_a_limit(first, beats) { return first }

  // A part that's over sits out the next sharing as a fixed one, and is then given its limit.
  var again = List<Beat>(), frames = duration
  for at, beat in beats {
    invariant again.size == at and every i in 0..at {
      again[i]
        == if first[i].limit_passed(beats[i]) is none {
          beats[i]
        } else {
          Beat { pace: :fixed, frames: beats[i].frames }
        }
    }

    invariant frames - total_of_limits(again) == duration - total_of_limits(beats[..at])
    invariant frames - shortest(again) >= duration - first[..at].sum(span => span.frames())

    if first[at].limit_passed(beat) is some(limit) {
      again.push(Beat { pace: :fixed, frames: beat.frames })
      frames += beat.frames - limit
    } else {
      again.push(beat)
    }
  }

  var spans = try lay_out(again, frames)
  spec afresh = spans
  for at, beat in beats {
    invariant spans.size == beats.size and every i, span in spans {
      if i < at and first[i].limit_passed(beats[i]) is some(limit) {
        span.playing == limit and span.held == 0
      } else {
        span == afresh[i]
      }
    }

    invariant spans.sum(span => span.frames()) - total_of_limits(beats[..at])
      == frames - total_of_limits(again[..at])

    if first[at].limit_passed(beat) is some(limit) { spans[at] = Span { playing: limit } }
  }

  spans
}

fn passes_a_limit(spans: [Span], beats: [Beat]) -> Bool {
  for at, beat in beats {
    if spans[at].limit_passed(beat) is not none { return true }
  }

  false
}

fn lay_out_without_limits(beats: [Beat], duration: Int) -> List<Span>? {
  claim (result is none)
    == (duration < shortest(beats) or (duration > shortest(beats) and not can_stretch(beats)))
  claim if result is some(spans) {
    spans.size == beats.size and spans.sum(span => span.frames()) == duration
  }

  claim if result is some(spans) {
    every i in 0..beats.size { spans[i].suits(beats[i]) }
  }

  if duration < shortest(beats) { return none }
  if duration > shortest(beats) and not can_stretch(beats) { return none }
  share_out(beats, squeeze_for(beats, duration), duration)
}

fn squeeze_for(beats: [Beat], duration: Int) -> Squeeze {
  if duration >= total_kept(beats, :grow) { return :grow }
  if duration >= total_kept(beats, :trim_holds) { :trim_holds } else { :drop_cycles }
}

fn share_out(beats: [Beat], squeeze: Squeeze, duration: Int) -> List<Span> {
  proved require duration >= total_kept(beats, squeeze)
  proved require duration == total_kept(beats, squeeze) or total_weight(beats, squeeze) > 0
  claim result.size == beats.size and result.sum(span => span.frames()) == duration
  claim every i in 0..beats.size { result[i].suits(beats[i]) }

  var spare = duration - total_kept(beats, squeeze)
  var weight_left = total_weight(beats, squeeze)
  var spans = List<Span>()
  for at, beat in beats {
    invariant weight_left == total_weight(beats[at..], squeeze)
    invariant spare >= 0 and (spare == 0 or weight_left > 0)
    invariant spans.sum(span => span.frames()) + total_kept(beats[at..], squeeze) + spare
      == duration
    invariant spans.size == at and every i in 0..at { spans[i].suits(beats[i]) }

    own_weight = weight(squeeze, beat.pace, beat.frames)
    extra = share(spare, own_weight, weight_left)
    spans.push(fill(beat, kept(squeeze, beat.pace, beat.frames) + extra))
    spare -= extra
    weight_left -= own_weight
  }

  spans
}

// Shares round down, and the last one takes all that's left, so no frame goes missing.
fn share(spare: Int, own_weight: Int, weight_left: Int) -> Int {
  proved require spare >= 0 and 0 <= own_weight <= weight_left
  claim 0 <= result <= spare
  claim if own_weight == 0 { result == 0 } else if own_weight == weight_left { result == spare }

  if own_weight == 0 { 0 } else { spare * own_weight / weight_left }
}

fn fill(beat: Beat, frames: Int) -> Span {
  claim result.frames() == frames
  claim if beat.pace == :cycle and frames >= 0 { result.suits(beat) }

  if beat.pace != :cycle { return Span { playing: frames } }
  Span { playing: frames / beat.frames * beat.frames, held: frames % beat.frames }
}

// The entrance is the fixed parts at the start, and the exit is those at the end.
pub spec fn enters_or_exits(beats: [Beat], index: Int) -> Bool {
  (every i, beat in beats { i > index or beat.pace == :fixed })
    or (every i, beat in beats { i < index or beat.pace == :fixed })
}

pub fn is_in_middle(beats: [Beat], index: Int) -> Bool {
  claim result == not enters_or_exits(beats, index)

  can_stretch(beats[..index + 1]) and can_stretch(beats[index..])
}

// The frames of those among the first `count` parts that enter or exit.
spec fn outer_frames(beats: [Beat], count: Int) -> Int {
  if not (0 < count <= beats.size) { return 0 }
  outer_frames(beats, count - 1)
    + if enters_or_exits(beats, count - 1) { beats[count - 1].frames } else { 0 }
}

pub fn entrance_and_exit(beats: [Beat]) -> Int {
  claim result == outer_frames(beats, beats.size)

  first = beats.find_where(beat => beat.pace != :fixed) else beats.size
  last = beats.find_last_where(beat => beat.pace != :fixed) else (first - 1)
  proof run_of_parts(beats, 0, first, true)              // The entrance.
  proof run_of_parts(beats, first, last + 1, false)      // The middle.
  proof run_of_parts(beats, last + 1, beats.size, true)  // The exit.
  beats[..first].sum(beat => beat.frames) + beats[last + 1..].sum(beat => beat.frames)
}
