import test_tabs { css, open_tab, wait }
import ./tests/helpers {
  EvenRuler, FakePainter, box_width, clock, dot_layer, drawn, enter, go_to, plate_layer,
}

test "the plate grows with the name, and the dot follows" with test_tabs, Ruler = EvenRuler {} {
  tab = open_tab("/")
  expect box_width(tab, ".stage", plate_layer) == "{12 * 34 + 122}"
  tab.type("Try a name", "Jo")
  expect box_width(tab, ".stage", plate_layer) == "{2 * 34 + 122}"
  expect drawn(tab, ".stage", dot_layer, "transform")
    == "translate({160 + 68 + 78} 840) rotate(0) scale(1)"
}

test "playing runs at the frame rate, and loops" with test_tabs, Ruler = EvenRuler {} {
  tab = open_tab("/")
  expect clock(tab) == "Frame 54"
  tab.click("Play")
  wait(1030ms)
  expect clock(tab) == "Frame 79"
  wait(1s)
  tab.click("Pause")
  wait(1s)
  expect clock(tab) == "Frame 13"
}

test "in a real browser, a plate is as much wider than its drawn text as was asked" with test_tabs {
  tab = open_tab("/")
  for name in ["AVA WAYWARD-Taylor", "Nguyễn  Thị Minh", "Ολυμπία Щербакова", "ليلى حداد"] {
    tab.type("Try a name", name)
    scale = tab.bounding_box(css(".room > svg")).width / 1920.0
    text = tab.bounding_box(css(".stage [data-layer='1'] text"))
    plate = tab.bounding_box(css(".stage [data-layer='6'] rect"))
    expect ((plate.width - text.width) / scale - 122.0).abs() < 3.0
  }
}

test "in a real browser, a font that's missing is pointed out" with test_tabs {
  tab = open_tab("/")
  tab.click("Template")
  expect tab.count(css(".alert")) == 0
  enter(tab, "Font", "No \"Such\" Grotesque")
  expect tab.has_text(css(".alert"), "can't find that font")

  // Each of Courier's characters is a hair over 0.6 of its size, so 12 of them take 490 pixels.
  tab.press("down")
  tab.click("Courier New")
  expect tab.count(css(".alert")) == 0 and box_width(tab, ".stage", plate_layer) == "{490 + 122}"
}

test "every screen fits a phone" with test_tabs {
  set_time_limit(120s)
  tab = open_tab("/")
  tab.resize(390, 844)
  for screen in ["Design", "Check", "Wall"] {
    go_to(tab, screen)
    expect not tab.overflows_horizontally(css("html"))
      and not tab.overflows_horizontally(css(".screen"))
  }
}

test "clicking and typing at random breaks nothing" with test_tabs, Painter = FakePainter {} {
  set_time_limit(240s)
  tab = open_tab("/")
  tab.set_frame_rate(4)
  go_to(tab, each("Design", "Check"))
  tab.run_random_steps(60)
}
