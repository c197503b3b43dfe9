import test_tabs { css, open_tab }
import ../state/ruler { Ruler }
import ./helpers {
  EvenRuler, clock, drag_to_frame, drawn, name_layer, part_end, parts, point_at_frame,
}

with test_tabs, Ruler = EvenRuler {}

test "scrubbing the ruler poses the stage, until the pointer is let go" {
  tab = open_tab("/")
  drag_to_frame(tab, css(".ruler"), 11)
  tab.pointer_up()
  point_at_frame(tab, 40)
  expect clock(tab) == "Frame 11" and drawn(tab, ".stage", name_layer, "opacity") == "0.875"
}

test "dragging a part's end resizes it, in one step" {
  tab = open_tab("/")
  drag_to_frame(tab, part_end(0), 2)
  point_at_frame(tab, 40)
  tab.pointer_up()
  expect parts(tab) == ["Fixed · 40 f", "Stretchable · 25 f", "Repeating · 30 f", "Fixed · 15 f"]
  expect tab.is_visible("X keyframe at 12") and tab.is_visible("Opacity keyframe at 102")
  tab.click("Undo")
  expect parts(tab)[0] == "Fixed · 20 f" and tab.is_disabled("Undo")
}

test "a keyframe can be dragged, nudged and deleted, and its move is drawn to it" {
  tab = open_tab("/")
  drag_to_frame(tab, "X keyframe at 18", 12)
  tab.pointer_up()
  tab.press("right")
  expect tab.is_focused("X keyframe at 13") and clock(tab) == "Frame 13"
  (move, diamond) =
    (tab.bounding_box(css("[data-property=x] .move")), tab.bounding_box("X keyframe at 13"))
  expect (move.x + move.width - diamond.x - diamond.width / 2.0).abs() < 1.0
  tab.press("delete")
  expect tab.count(css("[data-property=x] .diamond")) == 1
}

test "a drag that's interrupted changes nothing" {
  tab = open_tab("/")
  drag_to_frame(tab, part_end(0), 40)
  expect parts(tab)[0] == "Fixed · 40 f"
  tab.press(each("escape", "ctrl+z"))
  point_at_frame(tab, 50)
  tab.pointer_up()
  expect parts(tab)[0] == "Fixed · 20 f" and tab.is_disabled("Undo")
}

test "a part is split at the playhead, but not twice" {
  tab = open_tab("/")
  tab.click("Split part here")
  expect parts(tab)[2..4] == ["Repeating · 9 f", "Repeating · 21 f"]
  expect tab.is_disabled("Split part here")
}
