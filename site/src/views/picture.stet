// Draws a caption, and a stand-in for the footage behind it. These go inside an <svg>.
// state/painter.stet has to draw a caption the same way.
import ../rules/figure { Figure }
import ../rules/geometry { Bounds, Footprint, picture_height, picture_width, safe_area }
import ../rules/layer { Layer }
import ../rules/rig { Pose }
import ../state/project
import ../state/ruler { font_family }

pub view Footage() {
  <image href="/interview.svg" width={picture_width} height={picture_height}/>
  <Frame class="safe-area" bounds={safe_area}/>
}

pub view Frame(bounds: Bounds, ...rect) {
  <rect
    x={bounds.left}
    y={bounds.top}
    width={bounds.right - bounds.left}
    height={bounds.bottom - bounds.top}
    ...
  />
}

pub view Layers(footprints: List<Footprint>, scene: List<Pose>) {
  <g font-family={font_family(project.template.font)}>
    for index, layer in reverse project.template.layers key index {
      <Drawing layer={layer} footprint={footprints[index]} pose={scene[index]}/>
    }
  </g>
}

view Drawing(layer: Layer, footprint: Footprint, pose: Pose) {
  live figure = Figure.of(layer, footprint, pose)

  <g
    data-layer={layer.id}
    opacity={pose.opacity / 100.0}
    transform="translate({@figure.x} {@figure.y}) rotate({pose.rotation}) scale({pose.scale / 100.0})"
  >
    if not layer.is_text() {
      <rect
        x={@figure.left}
        y={@figure.height / -2.0}
        width={@figure.width}
        height={@figure.height}
        rx={@figure.radius}
        fill="{layer.color}"
      />
    } else if pose.wipe >= 100.0 {
      <Lettering layer={layer} footprint={footprint} figure={@figure}/>
    } else if @figure.width > 0.0 {
      // An inner <svg> clips what's in it, and unlike a clip path it needs no id.
      <svg
        x={@figure.left}
        y={-@figure.height}
        width={@figure.width}
        height={2.0 * @figure.height}
        viewBox="{@figure.left} {-@figure.height} {@figure.width} {2.0 * @figure.height}"
      >
        <Lettering layer={layer} footprint={footprint} figure={@figure}/>
      </svg>
    }
  </g>
}

view Lettering(layer: Layer, footprint: Footprint, figure: Figure) {
  <text
    x={figure.text_x}
    y={figure.text_y}
    direction={figure.direction.name}
    text-anchor={if figure.direction == :rtl { "end" } else { "start" }}
    font-size={layer.height}
    font-weight={if layer.is_bold { 700 } else { 400 }}
    fill="{layer.color}"
  >
    {footprint.text}
  </text>
}
