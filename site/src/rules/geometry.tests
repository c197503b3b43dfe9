import ./layer { Anchor }
import ./model { beyond, corners }
import ./samples { measured, plain }

test "the plate fits the name, and the dot follows its end" {
  footprints = footprints_of(plain(), measured("Ada Byron"))
  expect footprints.map(footprint => (footprint.x, footprint.width))
    == [(200, 180), (380, 10), (200, 220)]
}

test "a box can fit either text or the wider, and goes when its text is empty" {
  (tie, role, width) = each(
    (Tie.role_text, "Poet", 96 + 40),
    (Tie.wider_text, "Poet", 125 + 40),
    (Tie.wider_text, "Countess", 192 + 40),
    (Tie.role_text, "", 0),
    (Tie.nothing, "Poet", 40),
  )
  var template = plain()
  template.layers[0].is_bold = true
  template.layers[2].fits = tie
  template.add_layer(:role_text)
  expect footprints_of(template, measured("Byron", role))[3].width == width
}

test "a layer is wiped, scaled and turned about its anchor" {
  pose = Pose { x: 5.0, y: 0.0, wipe: 50.0, scale: 200.0, rotation: 90.0, opacity: 100.0 }
  bounds =
    Outline.of(plain().layers[2], Footprint { text: "", width: 100, x: 200, y: 900 }, pose).bounds()
  edges = [bounds.left, bounds.top, bounds.right, bounds.bottom]
  expect edges.map(edge => edge.round()) == [145.0, 900.0, 265.0, 1000.0]
}

test "a layer can follow a share of a text's width" {
  var template = plain()
  template.layers[1].follow_percent = -50
  expect footprints_of(template, measured("Ada Byron"))[1].x == 200 - 90
}

test "a text's width rounds up, so that its plate is never too narrow" {
  var template = plain()
  template.layers[0].height = 41
  expect footprints_of(template, measured("Ada")).map(footprint => footprint.width) == [62, 10, 102]
}

test "a turned layer is picked where it shows, and not beside that" {
  pose = Pose { x: 0.0, y: 0.0, wipe: 100.0, scale: 100.0, rotation: 45.0, opacity: 100.0 }
  (plate, footprint) = (plain().layers[2], Footprint { text: "", width: 400, x: 0, y: 0 })
  expect layer_under(250.0, 250.0, [plate], [footprint], [pose]) == plate.id
  expect layer_under(250.0, 20.0, [plate], [footprint], [pose]) is none
}

test "a layer is picked just at the points inside its corners" (
  degrees: i8,
  anchor: Anchor,
  x: i8,
  y: i8,
) {
  pose = Pose { x: 5.0, y: -9.0, wipe: 80.0, scale: 150.0, rotation: F64(degrees), opacity: 100.0 }
  (plate, footprint) =
    (Layer { ..plain().layers[2], anchor }, Footprint { text: "", width: 100, x: 7, y: 3 })

  // The fractions keep the point off the very edge.
  point = (F64(x) + 0.123, F64(y) + 0.456)
  is_inside = beyond([point], corners(plate, footprint, pose), pose.rotation) == 0.0
  expect (layer_under(point.0, point.1, [plate], [footprint], [pose]) == plate.id) == is_inside
}
