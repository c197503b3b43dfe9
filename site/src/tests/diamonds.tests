// The diamond beside a property, which adds a keyframe at the playhead or removes it.
import test_tabs { BrowserTab, css, open_tab }
import ../rules/layer { Property }
import ../state/ruler { Ruler }
import ./helpers {
  EvenRuler, drawn, enter, go_to_frame, name_layer, open_in_other_browser, open_on_touch_screen,
  saved_keys,
}

with test_tabs, Ruler = EvenRuler {}

fn keyed_value(tab: BrowserTab, property: Property, frame: Int) -> Int? {
  (try saved_keys(tab, name_layer, property).first_where(((at, _)) => at == frame)).1
}

fn is_filled(tab: BrowserTab, property: Property) -> Bool {
  tab.attribute("Keyframe for {property.label}", "aria-pressed") == "true"
}

test "a click on an empty diamond keeps the value that was typed, and another removes it" {
  property = each(Property.opacity, :x, :y)
  tab = open_tab("/")
  tab.type(property.label, "80")
  tab.click("Keyframe for {property.label}")
  expect keyed_value(tab, property, 54) == 80 and is_filled(tab, property)
  tab.click("Keyframe for {property.label}")
  expect keyed_value(tab, property, 54) is none and not is_filled(tab, property)
}

fn expect_name_slides_in(tab: BrowserTab) {
  for index, wanted in [8.3, 15.2, 20.8, 25.3, 28.9, 31.5] {
    go_to_frame(tab, 7 + index)
    transform = drawn(tab, ".stage", name_layer, "transform") else panic("the name is drawn")
    x = transform.cut(' ').0.cut('(').1?.to_float() else panic("it's translated")
    expect (x - 160.0 - wanted).abs() <= 1.0
  }
}

test "a new keyframe keeps the curve, also in a file" {
  tab = open_tab("/")
  go_to_frame(tab, 10)
  tab.click("Keyframe for X")
  expect keyed_value(tab, :x, 10) == 25
  expect_name_slides_in(tab)
  other = open_in_other_browser(tab)
  expect keyed_value(other, :x, 10) == 25
  expect_name_slides_in(other)
}

test "deleting a new keyframe on the timeline makes its move whole again" {
  set_time_limit(120s)
  ease = css("[aria-label='Ease for X'] option:checked")
  tab = open_tab("/")
  go_to_frame(tab, 10)
  tab.click("Keyframe for X")
  go_to_frame(tab, 18)
  expect tab.texts(ease) == ["Split curve"]
  tab.click("X keyframe at 10")
  tab.press("delete")
  go_to_frame(tab, 18)
  expect saved_keys(tab, name_layer, :x) == [(6, 0), (18, 36)] and tab.texts(ease) == ["Ease out"]
}

test "pressing a diamond twice leaves the exported keyframes as they were" {
  tab = open_tab("/")
  go_to_frame(tab, 10)
  for presses in [0, 2] {
    for _ in 0..presses { tab.click("Keyframe for X") }
    for button in ["Export", "Download JSON", "Close"] { tab.click(button) }
  }

  expect tab.downloads()[1].text() == tab.downloads()[0].text()
}

test "a diamond does what it showed when it was pressed, whatever has just been typed" {
  set_time_limit(120s)
  is_finger = each(false, true)
  tab = open_on_touch_screen()
  go_to_frame(tab, 10)
  for property in Property.all {
    diamond = "Keyframe for {property.label}"
    for (typed, wanted) in [("80", some(80)), ("70", none)] {
      tab.type(property.label, typed)
      if is_finger { tab.tap(diamond) } else { tab.click(diamond) }
      expect keyed_value(tab, property, 10) == wanted
    }
  }
}

test "a diamond that Enter has filled is emptied by the next press" {
  tab = open_tab("/")
  tab.hover("Keyframe for Opacity")
  enter(tab, "Opacity", "80")
  expect is_filled(tab, :opacity)
  if each("mouse", "key") == "mouse" {
    tab.click("Keyframe for Opacity")
  } else {
    tab.press_in("Keyframe for Opacity", "space")
  }

  expect not is_filled(tab, :opacity)
}
