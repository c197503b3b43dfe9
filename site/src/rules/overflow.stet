// Finds the layers that don't fit while a caption is being read. On its way in or out, a layer may
// go anywhere.
import ./geometry { Bounds, Place, safe_area }
import ./layer { Layer }
import ./reading { Still, frames_before }
import ./rig { Motion, Pose, Rig }
import ./template { Words }
import ./timing { Beat, Span }

// A layer sticks out of its `background`, or out of the safe area if that's none.
pub data Overflow { layer: Text, background: Text?, pixels: Int }

// Returns the one that sticks out furthest. In a tie that's the hindmost, which is the background.
pub fn find_overflow(rig: Rig, places: [Place], words: Words, spans: [Span]) -> Overflow? {
  var worst: Overflow? = none
  for index, layer in rig.template.layers {
    if not depends_on_words(layer) or places[index].width == 0 { continue }
    worst = worse(worst, Subject.of(rig.template.layers, places, index).overflow(rig, words, spans))
  }

  worst
}

fn worse(take earlier: Overflow?, take later: Overflow?) -> Overflow? {
  next = later else return earlier
  if earlier is some(found) and found.pixels > next.pixels { earlier } else { later }
}

// The layer that's being judged. `behind` is the index of its background, or its own if it has
// none.
data Subject { layers: [Layer], places: [Place], index: Int, behind: Int }

fn Subject.of(layers: [Layer], places: [Place], index: Int) -> Subject {
  behind = layers.find_where(other => other.id == layers[index].background) else index
  Subject { layers, places, index, behind }
}

fn Subject.overflow(self, rig: Rig, words: Words, spans: [Span]) -> Overflow? {
  var worst: Overflow? = none, settled_part: Int? = none
  for still in rig.stills {
    if still.part == settled_part or not still.shows(words) { continue }
    motions = rig.motions[still.part]
    beat = rig.beats[still.part]
    worst = worse(worst, @overflow_at(still.scene[@index], still.scene[@behind]))
    if beat.pace == :drift and @moves_between(motions, still.start, still.end) {
      worst = worse(worst, @overflow_when_stretched(motions, beat, spans[still.part], still))
    }

    // Most layers keep one pose for a whole part, which only has to be judged once.
    if not @moves_between(motions, 0, beat.frames) { settled_part = still.part }
  }

  worst
}

fn Subject.moves_between(self, motions: [Motion], start: Int, end: Int) -> Bool {
  motions[@index].moves_between(start, end) or motions[@behind].moves_between(start, end)
}

// Stretching shows poses between those that were drawn, where an overshoot or a turn may reach
// further.
fn Subject.overflow_when_stretched(
  self,
  motions: [Motion],
  beat: Beat,
  span: Span,
  still: Still,
) -> Overflow? {
  var worst: Overflow? = none
  for offset in frames_before(beat, span, still.start)..frames_before(beat, span, still.end) {
    pose = motions[@index].pose_in(beat, span, offset)
    pose_behind = if @behind == @index {
      pose
    } else {
      motions[@behind].pose_in(beat, span, offset)
    }

    worst = worse(worst, @overflow_at(pose, pose_behind))
  }

  worst
}

fn Subject.overflow_at(self, pose: Pose, pose_behind: Pose) -> Overflow? {
  if not pose.is_visible() { return none }
  layer = @layers[@index]
  bounds = Bounds.of(layer, @places[@index], pose)
  pixels = bounds.overhang(safe_area)
  if @behind != @index {
    spilled = bounds.overhang(Bounds.of(@layers[@behind], @places[@behind], pose_behind))
    if spilled > 0 and spilled >= pixels {
      return Overflow { layer: layer.name, background: @layers[@behind].name, pixels: spilled }
    }
  }

  if pixels > 0 { Overflow { layer: layer.name, background: none, pixels } } else { none }
}

// Any other layer is the same in every caption, so if it runs off the picture, that's by design.
fn depends_on_words(layer: Layer) -> Bool {
  layer.is_text() or layer.fits != :nothing or layer.follows != :nothing
}
