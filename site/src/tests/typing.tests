// A number counts once its field is left, and the press that leaves it may select something else.
import test_tabs { css, open_tab }
import ../state/ruler { Ruler }
import ./helpers {
  EvenRuler, name_layer, open_on_touch_screen, part_end, saved_keys, saved_template, select_part,
}

with test_tabs, Ruler = EvenRuler {}

test "a click on a keyframe doesn't give it the value that was typed for another frame" {
  tab = open_tab("/")
  tab.type("Opacity", "80")
  tab.click("Opacity keyframe at 16")
  expect tab.value("Opacity") == "100"
  tab.click("Opacity keyframe at 54")
  expect tab.value("Opacity") == "80"
}

// The targets are all the things that act as soon as they're pressed.
test "a typed value goes where it was typed for, whatever is pressed next" {
  set_time_limit(240s)
  target = each(
    "Opacity keyframe at 6",
    css(".ruler"),
    part_end(0),
    css("li:nth-child(5) .move.kind-stretch"),
    css(".stage [data-layer='2'] text"),
  )
  tab = open_on_touch_screen()
  tab.type("Opacity", "80")
  if each("mouse", "finger") == "mouse" { tab.click(target) } else { tab.tap(target) }
  expect saved_keys(tab, name_layer, :opacity) == [(6, 0), (16, 100), (54, 80), (75, 100), (82, 0)]
}

test "a click on another part's end doesn't give it the limit that was typed" {
  tab = open_tab("/")
  select_part(tab, 1)
  tab.type("Longest", "40")
  tab.click(part_end(2))
  expect tab.value("Part's name") == "Pulse" and tab.value("One cycle") == "30"
  expect saved_template(tab).parts.map(part => part.longest) == [none, some(40), none, none]
}
