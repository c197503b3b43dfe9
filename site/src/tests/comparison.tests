import test_tabs { css }
import ../state/ruler { Ruler }
import ./helpers { EvenRuler, box_width, open_check, plate_layer }

with test_tabs, Ruler = EvenRuler {}

// The first caption lasts 200 frames, which is three times the original's middle.
test "a caption's parts are described and drawn" {
  tab = open_check()
  expect tab.texts(css(".fates b")) == ["20 frames", "75 frames", "90 frames", "15 frames"]
  tab.click("Caption 6: Noor Haddad")
  expect tab.texts(css(".fates b")) == ["20 frames", "40 frames", "50 frames", "15 frames"]
  expect tab.texts(css(".fates small"))[..3]
    == ["Same as the original", "Stretched to 160%", "1 cycle, then 20 held"]
  ribbon = tab.bounding_box(css(".ribbon"))
  middles = tab.bounding_boxes(css(".segment"))
    .map(box => ((box.x + box.width / 2.0 - ribbon.x) * 125.0 / ribbon.width).round_to(1))
  expect middles == [10.0, 40.0, 75.0, 100.0, 117.5]
  expect tab.attribute(css(".segment.held"), "width") == "160"
}

test "scrubbing a caption shows the same moment of the original" {
  tab = open_check()
  for (frame, source) in [(7, 7), (50, 30), (130, 50), (160, 50), (190, 80)] {
    tab.type("Playhead", "{frame}")
    expect tab.texts(css("figcaption")) == ["Original frame {source}", "Caption 1 frame {frame}"]
  }

  // Halfway through its wipe, each plate shows seven eighths of its own width.
  tab.point_at(css(".ribbon"), 35.0, 100.0)
  tab.pointer_down()
  tab.pointer_up()
  tab.point_at(css(".ribbon"), 500.0, 100.0)
  expect box_width(tab, ".original", plate_layer) == "{530.0 * 0.875}"
  expect box_width(tab, ".result", plate_layer) == "{598.0 * 0.875}"

  // By this frame the original would be over, if it weren't kept in step.
  tab.type("Playhead", "160")
  expect tab.attribute(css(".needle"), "d") == "M250 24 V48 C250 94 800 94 800 140 v24"
  expect box_width(tab, ".original", plate_layer) == "530"
    and box_width(tab, ".result", plate_layer) == "598"
}

test "a caption that's too short is shown at its true speed, running past its screen time" {
  tab = open_check()
  tab.click("Caption 10: Sam Cole")
  expect tab.texts(css(".fates b")) == ["20 frames", "25 frames", "0 frames", "15 frames"]
  expect tab.is_visible("The screen time ends at frame 30, before the animation does")
  overrun = ["x", "width"].map(name => tab.attribute(css(".overrun"), name)?.to_float() else 0.0)
  expect overrun.map(it => it.round_to(2)) == [333.33, 333.33]
  expect tab.texts(css(".fates small"))[1..3] == ["At its shortest", "No time for it"]
}
