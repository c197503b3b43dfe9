// One caption beside the original, at the same point of the animation.
import ../rules/caption { Caption }
import ../rules/geometry { Footprint, picture_height, picture_width }
import ../rules/segments { what_became_of }
import ../rules/timing { Span }
import ../state/project
import ../state/review
import ./kind_icon { KindIcon }
import ./picture { Footage, Layers }
import ./ribbon { Ribbon }
import ./transport { Scrubber }

pub view Comparison(caption: Caption) {
  <div class="monitors">
    <Monitor
      class="original"
      heading="Original"
      footprints={project.sample_footprints}
      spans={project.rig.as_drawn()}
      frame={review.source_frame}
    />
    <Monitor
      class="result"
      heading="Caption {caption.number}"
      footprints={caption.footprints}
      spans={caption.schedule.spans}
      frame={review.playhead.frame}
    />
  </div>
  <Scrubber playhead={review.playhead}/>
  <Ribbon schedule={caption.schedule}/>
  <ul class="fates">
    for index, part in project.template.parts key index {
      span = caption.schedule.spans[index]
      <li class="kind-{part.kind.name}">
        <span><KindIcon kind={part.kind}/>{part.name}</span>
        <b>{span.frames().with_noun("frame", "frames")}</b>
        <small>{what_became_of(project.rig.beats[index], span)}</small>
      </li>
    }
  </ul>
}

view Monitor(heading: Str, footprints: List<Footprint>, spans: List<Span>, frame: Int, ...figure) {
  <figure ...>
    <svg viewBox="0 0 {picture_width} {picture_height}" role="img" aria-label={heading}>
      <Footage/>
      <Layers footprints={footprints} scene={project.rig.scene(spans, frame)}/>
    </svg>
    <figcaption><b>{heading}</b>" frame {frame}"</figcaption>
  </figure>
}
