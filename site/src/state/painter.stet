// Draws a frame of a caption as a PNG, as views/picture.stet draws it on the page.
import browser
import codec
import ../rules/figure { Figure }
import ../rules/geometry { Footprint, picture_height, picture_width }
import ../rules/layer { Layer }
import ../rules/rig { Pose }
import ../rules/template { Template }
import ./ruler { font_family }

// The answer is none if the browser couldn't make the picture.
pub port Painter {
  paint(template: Template, footprints: [Footprint], scene: [Pose]) -> List<u8>?
}

// The picture's own canvas, and a spare one. They're kept, since each takes 8 MB.
var pens: (CanvasRenderingContext2D, CanvasRenderingContext2D)? = none

pub data CanvasPainter {}

pub CanvasPainter is Painter {
  fn paint(self, template: Template, footprints: [Footprint], scene: [Pose]) -> List<u8>? {
    (pen, scratch) = painter.pens else (try new_pen(), try new_pen())
    painter.pens = (pen, scratch)
    pen.reset()
    for index, layer in reverse template.layers {
      (footprint, pose) = (footprints[index], scene[index])
      if not pose.is_visible() { continue }
      pen.save()
      pen.global_alpha = pose.opacity / 100.0
      if layer.is_text() and pose.opacity < 100.0 {
        // A text fades as a whole, or it would be darker where its letters join.
        scratch.reset()
        draw(scratch, layer, footprint, pose, template.font)
        pen.draw_image(scratch.canvas, 0, 0)
      } else {
        draw(pen, layer, footprint, pose, template.font)
      }

      pen.restore()
    }

    // In a hidden tab, Chromium's `to_blob` takes a second for each picture, and this doesn't.
    address = try pen.canvas.to_data_url("image/png").as_text()
    codec.from_base64(try address.strip_prefix("data:image/png;base64,"))
  }
}

fn new_pen() -> CanvasRenderingContext2D? {
  canvas = document.create_element("canvas")
  canvas.width = picture_width
  canvas.height = picture_height
  canvas.get_context("2d", will_read_frequently: true)
}

fn draw(pen: CanvasRenderingContext2D, layer: Layer, footprint: Footprint, pose: Pose, font: Str) {
  figure = Figure.of(layer, footprint, pose)
  pen.translate(figure.x, figure.y)
  pen.rotate(pose.rotation.to_radians())
  pen.scale(pose.scale / 100.0, pose.scale / 100.0)
  pen.fill_style = "{layer.color}"
  pen.begin_path()
  if not layer.is_text() {
    pen.round_rect(figure.left, figure.height / -2.0, figure.width, figure.height, figure.radius)
    pen.fill()
    return
  }

  if pose.wipe < 100.0 {
    pen.rect(figure.left, -figure.height, figure.width, 2.0 * figure.height)
    pen.clip()
  }

  pen.font = "{if layer.is_bold { 700 } else { 400 }} {layer.height}px {font_family(font)}"
  pen.font_kerning = :normal
  pen.text_rendering = :geometric_precision
  pen.direction = if figure.direction == :rtl { :rtl } else { :ltr }
  pen.text_align = :left
  pen.fill_text(footprint.text, figure.text_x, figure.text_y)
}
