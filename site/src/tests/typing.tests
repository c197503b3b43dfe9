// A number counts once its field is left, and the press that leaves it may select something else.
import test_tabs { open_tab }
import ../state/ruler { Ruler }
import ./helpers { EvenRuler }

with test_tabs, Ruler = EvenRuler {}

test "a click on a keyframe doesn't give it the value that was typed for another frame" {
  tab = open_tab("/")
  tab.type("Opacity", "80")
  tab.click("Opacity keyframe at 16")
  expect tab.value("Opacity") == "100"
  tab.click("Opacity keyframe at 54")
  expect tab.value("Opacity") == "80"
}
