// What the pointer is holding on the timeline. A drag is shown as it goes, and saved when it ends.
import ../rules/layer { Property }
import ./editor
import ./project

pub type Grip =
  | playhead
  | keyframe(layer: Int, property: Property, frame: Int)
  | part_end(index: Int)

var grip: Grip? = none

// The moves count from where the press was, so a click just off center moves nothing.
var pressed_at = 0.0

pub fn hold(held: Grip, event: PointerEvent) {
  if event.button != 0 { return }
  project.begin_drag()
  editor.playhead.pause()
  @grip = held
  @pressed_at = event.client_x
}

// The timeline has some room past its end, and keeps its scale until a drag is over.
pub live lane_frames = F64(project.saved_template.frames()) * 1.06

pub fn percent(frames: Int) -> F64 { F64(frames) * 100.0 / @lane_frames }

// A press that nothing in the lane has taken moves the playhead.
pub fn press_lane(event: PointerEvent) {
  if @grip is none { hold(:playhead, event) }
  move_in_lane(event)
}

pub fn move_in_lane(event: PointerEvent) {
  distance = in_frames(event.client_x - @pressed_at, event.width)
  match @grip else return {
    :playhead => editor.playhead.go_to(in_frames(event.x, event.width))
    :part_end(index) =>
      project.preview_drag(it => it.resize_part(index, it.parts[index].frames + distance))
    :keyframe(id, property, frame) => {
      var landed = frame
      project.preview_drag(it => landed = it.slide_key(id, property, frame, frame + distance))
      editor.playhead.go_to(landed)
    }
  }
}

fn in_frames(pixels: F64, lane_width: F64) -> Int {
  (pixels / lane_width * @lane_frames).round().to_int_clamped(-100_000, 100_000)
}

pub fn release() {
  if @grip.take() is not none { project.finish_drag() }
}

pub fn cancel() {
  @grip = none
  project.cancel_drag()
}
