// The shape of a move. It's a cubic Bézier whose handles are at a third and two thirds of the time.
// Progress is then a plain polynomial, and other programs can play exactly the same curve.

// Each handle is a share of the distance that the move covers.
pub data Curve { first_handle: F64, second_handle: F64 }

// How far a move has got at `time`, which runs from 0 to 1.
pub fn Curve.progress(self, time: F64) -> F64 {
  left = 1.0 - time
  3.0 * left * time * (left * @first_handle + time * @second_handle) + time * time * time
}

pub fn Curve.between(self, from: F64, to: F64, elapsed: Int, frames: Int) -> F64 {
  from + (to - from) * @progress(F64(elapsed) / F64(frames))
}

// No split comes near this limit. It keeps a file that was changed by hand from playing as
// infinity.
type Point = F64 where -1_000_000_000.0 <= it <= 1_000_000_000.0

// Some or all of a move, with its ends and handles in the property's own unit. The ends aren't
// rounded as a keyframe's value is, so rounding doesn't build up as a piece is split again.
pub data Piece { from: Point, first_handle: Point, second_handle: Point, to: Point }

pub fn Piece.of(curve: Curve, from: F64, to: F64) -> Piece {
  Piece {
    from,
    first_handle: mix(from, to, curve.first_handle),
    second_handle: mix(from, to, curve.second_handle),
    to,
  }
}

// The pieces before and after `time`, by de Casteljau's method.
pub fn Piece.split(self, time: F64) -> (Piece, Piece) {
  early = mix(@from, @first_handle, time)
  middle = mix(@first_handle, @second_handle, time)
  late = mix(@second_handle, @to, time)
  (before, after) = (mix(early, middle, time), mix(middle, late, time))
  reached = mix(before, after, time)
  (
    Piece { from: @from, first_handle: early, second_handle: before, to: reached },
    Piece { from: reached, first_handle: after, second_handle: late, to: @to },
  )
}

// The piece that was split at `time` to give these two, if there's one.
pub fn Piece.join(first: Piece, second: Piece, time: F64) -> Piece? {
  whole = Piece {
    from: first.from,
    first_handle: try Point.of(mix(first.from, first.first_handle, 1.0 / time)),
    second_handle: try Point.of(mix(second.to, second.second_handle, 1.0 / (1.0 - time))),
    to: second.to,
  }

  (early, late) = whole.split(time)
  if early.matches(first) and late.matches(second) { whole } else { none }
}

// They differ by no more than splitting and joining can lose.
pub fn Piece.matches(self, other: Piece) -> Bool {
  [
    @from - other.from,
    @first_handle - other.first_handle,
    @second_handle - other.second_handle,
    @to - other.to,
  ].all(gap => gap.abs() < 0.000_001)
}

pub fn Piece.value_at(self, time: F64) -> F64 { @split(time).0.to }

fn mix(from: F64, to: F64, share: F64) -> F64 { from + (to - from) * share }

// This piece's shape, for a move between keyframes that are `distance` apart.
pub fn Piece.curve_over(self, distance: F64) -> Curve {
  Curve {
    first_handle: @share_for(@first_handle, distance),
    second_handle: @share_for(@second_handle, distance),
  }
}

// A handle's swing past either end keeps its size. A piece may end almost where it began, and
// scaling that swing with the distance would fling the layer away once a value was changed.
fn Piece.share_for(self, handle: F64, distance: F64) -> F64 {
  within = handle.clamp(min(@from, @to), max(@from, @to))
  share = if @from == @to { 0.5 } else { (within - @from) / (@to - @from) }
  share + (handle - within) / distance
}
