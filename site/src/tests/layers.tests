import test_tabs { css, open_tab, role, wait }
import ../state/ruler { Ruler }
import ./helpers {
  EvenRuler, box_width, clock, drawn, enter, go_to_frame, layers, name_layer, plate_layer,
}

with test_tabs, Ruler = EvenRuler {}

test "a keyframe and a later value make a move, with the ease that's chosen" {
  tab = open_tab("/")
  tab.click("Keyframe for Y")
  go_to_frame(tab, 58)
  enter(tab, "Y", "-40")
  tab.type("Ease for Y", "Linear")
  go_to_frame(tab, 57)
  expect tab.is_visible("Y keyframe at 54") and tab.is_visible("Y keyframe at 58")
  expect tab.value("Y") == "-30"
  expect drawn(tab, ".stage", name_layer, "transform") == "translate(196 810) rotate(0) scale(1)"
}

test "a plate keeps its size as it's freed or tied, and only grows while it's tied" {
  tab = open_tab("/")
  tab.click("Layer Name plate")
  tab.type("Width tied to", "Nothing")
  tab.type("Try a name", "Jo")
  expect tab.value("Width") == "530" and box_width(tab, ".stage", plate_layer) == "530"
  tab.type("Width tied to", "The name")
  tab.type("Try a name", "Joe")
  expect tab.value("Extra width") == "462" and box_width(tab, ".stage", plate_layer) == "564"
}

test "a number that's out of range is brought within it, and a blank one changes nothing" {
  tab = open_tab("/")
  tab.type("Font size", "")
  tab.press("tab")
  expect tab.value("Font size") == "68" and tab.is_disabled("Undo")
  enter(tab, "Font size", "-5")
  expect tab.value("Font size") == "1"
}

test "a number that's left in its field goes to the layer that it was typed for" {
  tab = open_tab("/")
  tab.type("Font size", "50")
  tab.click("Layer Role")
  expect tab.value("Font size") == "40" and box_width(tab, ".stage", plate_layer) == "422"
}

test "playing stops while a value is edited, so its keyframe lands on the frame that's shown" {
  tab = open_tab("/")
  tab.click("Play")
  tab.focus("Opacity")
  wait(1s)
  expect clock(tab) == "Frame 54"
}

test "layers are added, copied, reordered and deleted, and the first is drawn in front" {
  tab = open_tab("/")
  for _ in 0..7 { tab.click("Delete layer") }
  expect tab.is_visible("Add a layer for the name to begin.")
  for content in ["Name", "Box"] {
    tab.click("Add layer")
    tab.click(role(:menuitem, content))
  }

  tab.click("Duplicate layer")
  expect tab.value("Layer's name") == "Box copy"
  tab.press_in("Move Name", "space")
  for pressed in ["up", "up", "space"] { tab.press(pressed) }
  expect layers(tab) == ["Name", "Box copy", "Box"]
  expect tab.texts(css("[data-layer]:last-child")) == ["Amara Okafor"]
}
