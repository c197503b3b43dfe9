// A number counts once its field is left, and the press that leaves it may select something else.
import test_tabs { BrowserTab, css, open_blank_tab, open_tab }
import ../state/ruler { Ruler }
import ./helpers { EvenRuler, saved_template }

with test_tabs, Ruler = EvenRuler {}

test "a click on a keyframe doesn't give it the value that was typed for another frame" {
  tab = open_tab("/")
  tab.type("Opacity", "80")
  tab.click("Opacity keyframe at 16")
  expect tab.value("Opacity") == "100"
  tab.click("Opacity keyframe at 54")
  expect tab.value("Opacity") == "80"
}

// The keyframes of the name's opacity, as they're saved.
fn saved_opacities(tab: BrowserTab) -> List<(Int, Int)> {
  saved_template(tab).layers[0].track(:opacity).keys.map(key => (key.frame, Int(key.value)))
}

// The targets are all the things that act as soon as they're pressed.
test "a typed value goes where it was typed for, whatever is pressed next" {
  set_time_limit(240s)
  target = each(
    "Opacity keyframe at 6",
    css(".ruler"),
    css("[data-part='0']"),
    css("li:nth-child(5) .move.kind-stretch"),
    css(".stage [data-layer='2'] text"),
  )
  tab = open_blank_tab()
  tab.add_touch_screen()
  tab.visit("/")
  tab.type("Opacity", "80")
  if each("mouse", "finger") == "mouse" { tab.click(target) } else { tab.tap(target) }
  expect saved_opacities(tab) == [(6, 0), (16, 100), (54, 80), (75, 100), (82, 0)]
}
