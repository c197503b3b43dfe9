// The original's timeline above a caption's, with a ribbon from each part to what became of it.
import ../rules/caption { Schedule }
import ../rules/segments { segments }
import ../state/project
import ../state/review

const full_width = 1000.0
const bar_height = 24.0
const upper_bar = 24.0
const lower_bar = 140.0
const ribbon_top = upper_bar + bar_height
const ribbon_middle = (ribbon_top + lower_bar) / 2.0

pub view Ribbon(schedule: Schedule) {
  live played = schedule.played_frames()
  live scale = full_width / F64(max(project.template.frames(), @played))
  var is_held = false

  fn scrub(event: PointerEvent) {
    if not @is_held { return }
    review.playhead.go_to((event.x / event.width * full_width / @scale).round().to_int_clamped())
  }

  <svg
    class="ribbon"
    viewBox="0 0 {full_width} 190"
    role="img"
    aria-label="How the original's parts fill this caption"
    on.pointerdown={
      @is_held = event.button == 0
      scrub(event)
    }
    on.pointermove={scrub(event)}
    on.pointerup={@is_held = false}
    on.pointercancel={@is_held = false}
  >
    <text y="14">"Original · {project.template.frames()} frames"</text>
    <text y="185">"This caption · {@played} frames"</text>
    <Parts schedule={schedule} scale={@scale}/>
    if schedule.frames is some(frames) and frames < @played {
      <rect
        class="overrun"
        x={F64(frames) * @scale}
        y={lower_bar}
        width={F64(@played - frames) * @scale}
        height={bar_height}
      />
      <text class="overrun-note" x={full_width} y="185">
        "The screen time ends at frame {frames}, before the animation does"
      </text>
    }
    <Needle above={F64(review.source_frame) * @scale} below={F64(review.playhead.frame) * @scale}/>
  </svg>
}

view Parts(schedule: Schedule, scale: F64) {
  for index, part in project.template.parts key index {
    left = F64(project.template.start_of(index)) * scale
    right = left + F64(part.frames) * scale
    <g class="kind-{part.kind.name}">
      <rect x={left} y={upper_bar} width={right - left} height={bar_height} rx="4"/>
      for segment in segments(project.rig.beats, schedule.spans)
          if segment.part == index
          key segment.start {
        (start, width) = (F64(segment.start) * scale, F64(segment.frames) * scale)
        if not segment.is_held {
          <Band left={left} right={right} start={start} end={start + width}/>
        }
        <rect
          class="segment"
          class.held={segment.is_held}
          x={start}
          y={lower_bar}
          width={width}
          height={bar_height}
          rx="4"
        />
        if segment.is_held and width > 40.0 {
          <text class="held-note" x={start + width / 2.0} y={lower_bar + 17.0}>"still"</text>
        }
      }
    </g>
  }
}

view Band(left: F64, right: F64, start: F64, end: F64) {
  down = "M{left} {ribbon_top} C{left} {ribbon_middle} {start} {ribbon_middle} {start} {lower_bar}"
  up = "H{end} C{end} {ribbon_middle} {right} {ribbon_middle} {right} {ribbon_top}"

  <path class="band" d="{down} {up} Z"/>
}

view Needle(above: F64, below: F64) {
  bend = "C{above} {ribbon_middle} {below} {ribbon_middle} {below} {lower_bar}"

  <path class="needle" d="M{above} {upper_bar} V{ribbon_top} {bend} v{bar_height}"/>
  <circle cx={below} cy={lower_bar + bar_height / 2.0} r="7"/>
}
