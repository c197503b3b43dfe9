import test_tabs { BrowserTab, css, open_tab }
import ../state/ruler { Ruler }
import ./helpers { EvenRuler, enter }

with test_tabs, Ruler = EvenRuler {}

// In this window, the picture is drawn at exactly half of its size, so drags come out whole.
fn open_at_half_size() -> BrowserTab {
  tab = open_tab("/")
  tab.resize(1584, 1200)
  expect tab.bounding_box(css(".room > svg")).width == 960.0
  tab
}

fn drag_on_stage(tab: BrowserTab, from: (F64, F64), to: (F64, F64)) {
  tab.point_at(css(".room > svg"), from.0, from.1)
  tab.pointer_down()
  tab.point_at(css(".room > svg"), to.0, to.1)
  tab.pointer_up()
}

test "a click selects the front layer under it, and changes nothing" {
  tab = open_at_half_size()
  drag_on_stage(tab, (300.0, 930.0), (300.0, 930.0))
  expect tab.value("Layer's name") == "Role" and tab.is_disabled("Undo")
}

test "a drag moves a layer's whole path, or just the keyframe that the playhead is on" {
  tab = open_at_half_size()
  drag_on_stage(tab, (300.0, 840.0), (400.0, 800.0))
  expect tab.value("X") == "136" and tab.value("Y") == "-40"
  tab.click("X keyframe at 18")
  drag_on_stage(tab, (400.0, 800.0), (420.0, 800.0))
  expect tab.value("X") == "156"
  tab.click("X keyframe at 6")
  expect tab.value("X") == "100"
}

test "a text is placed by its anchor, and wipes on from there" {
  (anchor, text_left, shown_left) =
    each(("Left", "0", "0"), ("Center", "-204", "-51"), ("Right", "-408", "-102"))
  tab = open_tab("/")
  tab.type("Anchor", anchor)
  enter(tab, "Wipe", "25")
  expect tab.attribute(css("[data-layer='1'] text"), "x") == text_left
  expect tab.attribute(css("[data-layer='1'] svg"), "viewBox") == "{shown_left} -68 102 136"
}
