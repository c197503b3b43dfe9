// What the pointer is holding. A drag is shown as it goes, and saved when it ends.
import ../rules/geometry { layer_under, picture_width }
import ../rules/layer { Property }
import ./editor
import ./project

pub type Grip =
  | playhead
  | keyframe(layer: Int, property: Property, frame: Int)
  | part_end(index: Int)
  | layer(id: Int)

var grip: Grip? = none

// The moves count from where the press was, so a click just off center moves nothing.
var pressed_x = 0.0
var pressed_y = 0.0

pub fn hold(held: Grip, event: PointerEvent) {
  if event.button != 0 { return }
  project.begin_drag()
  editor.playhead.pause()
  @grip = held
  (@pressed_x, @pressed_y) = (event.client_x, event.client_y)
}

// The timeline has some room past its end, and keeps its scale until a drag is over.
pub live lane_frames = F64(project.saved_template.frames()) * 1.06

pub fn percent(frames: Int) -> F64 { F64(frames) * 100.0 / @lane_frames }

// A press that nothing in the lane has taken moves the playhead.
pub fn press_lane(event: PointerEvent) {
  if @grip is none { hold(:playhead, event) }
  move_in_lane(event)
}

pub fn move_in_lane(event: PointerEvent) {
  distance = in_frames(event.client_x - @pressed_x, event.width)
  match @grip else return {
    :layer(_) => {}
    :playhead => editor.playhead.go_to(in_frames(event.x, event.width))
    :part_end(index) => project.preview_drag(
      it => project.resize_part(edit it, index, it.parts[index].frames + distance)
    )
    :keyframe(id, property, frame) => {
      var landed = frame
      project.preview_drag(it => landed = it.slide_key(id, property, frame, frame + distance))
      editor.playhead.go_to(landed)
    }
  }
}

fn in_frames(pixels: F64, lane_width: F64) -> Int {
  (pixels / lane_width * @lane_frames).round().to_int_clamped(-100_000, 100_000)
}

pub fn press_stage(event: PointerEvent) {
  scale = F64(picture_width) / event.width
  id = layer_under(
    event.x * scale,
    event.y * scale,
    project.template.layers,
    project.sample_footprints,
    editor.scene,
  ) else return
  editor.select_layer(id)
  hold(:layer(id), event)
}

pub fn move_on_stage(event: PointerEvent) {
  some(:layer(id)) = @grip else return
  scale = F64(picture_width) / event.width
  across = ((event.client_x - @pressed_x) * scale).round().to_int_clamped()
  down = ((event.client_y - @pressed_y) * scale).round().to_int_clamped()
  project.preview_drag(it => {
    it.change_track(id, :x, track => track.raise(editor.playhead.frame, across))
    it.change_track(id, :y, track => track.raise(editor.playhead.frame, down))
  })
}

pub fn release() {
  @grip = none
  project.finish_drag()
}

pub fn cancel() {
  @grip = none
  project.cancel_drag()
}
