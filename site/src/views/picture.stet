// Draws a caption, and a stand-in for the footage behind it. These go inside an <svg>.
import ../rules/geometry { Bounds, Place, picture_height, picture_width, safe_area }
import ../rules/layer { Layer }
import ../rules/rig { Pose }
import ../state/project
import ../state/ruler { font_family }

pub view Footage() {
  <image href="/interview.svg" width={picture_width} height={picture_height}/>
  <Frame class="safe-area" bounds={safe_area}/>
}

pub view Frame(bounds: Bounds, ...rect) {
  <rect
    x={bounds.left}
    y={bounds.top}
    width={bounds.right - bounds.left}
    height={bounds.bottom - bounds.top}
    ...
  />
}

pub view Layers(places: List<Place>, scene: List<Pose>) {
  <g font-family={font_family(project.template.font)}>
    for index, layer in reverse project.template.layers key index {
      <Drawing layer={layer} place={places[index]} pose={scene[index]}/>
    }
  </g>
}

view Drawing(layer: Layer, place: Place, pose: Pose) {
  live shown = F64(place.width) * pose.wipe / 100.0
  live left = 0.0 - @shown * layer.anchor.share
  live height = F64(layer.height)

  <g
    data-layer={layer.id}
    opacity={pose.opacity / 100.0}
    transform="translate({F64(place.x) + pose.x} {F64(place.y) + pose.y}) rotate({pose.rotation}) scale({pose.scale / 100.0})"
  >
    if not layer.is_text() {
      <rect
        x={@left}
        y={@height / -2.0}
        width={@shown}
        height={@height}
        rx={min(F64(layer.radius), min(@shown, @height) / 2.0)}
        fill="{layer.color}"
      />
    } else if pose.wipe >= 100.0 {
      <Lettering layer={layer} place={place}/>
    } else if @shown > 0.0 {
      // An inner <svg> clips what's in it, and unlike a clip path it needs no id.
      <svg
        x={@left}
        y={-@height}
        width={@shown}
        height={2.0 * @height}
        viewBox="{@left} {-@height} {@shown} {2.0 * @height}"
      >
        <Lettering layer={layer} place={place}/>
      </svg>
    }
  </g>
}

// Lowering the baseline by this much of the font's size centers a capital letter.
const baseline = 0.35

view Lettering(layer: Layer, place: Place) {
  <text
    x={0.0 - F64(place.width) * layer.anchor.share}
    y={F64(layer.height) * baseline}
    font-size={layer.height}
    font-weight={if layer.is_bold { 700 } else { 400 }}
    fill="{layer.color}"
  >
    {place.text}
  </text>
}
