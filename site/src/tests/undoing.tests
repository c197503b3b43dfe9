// What one Undo takes back.
import test_tabs { open_tab }
import ../state/ruler { Ruler }
import ./helpers { EvenRuler, box_width, choose_preset, parts, plate_layer }

with test_tabs, Ruler = EvenRuler {}

test "a burst of typing is one step to undo" {
  tab = open_tab("/")
  tab.type("Try a name", "J")
  tab.type("Try a name", "Jo")
  tab.type("and a role", "Cook")
  tab.click("Undo")
  expect tab.value("Try a name") == "Jo" and tab.value("and a role") == "Marine biologist"
  tab.press("ctrl+z")
  expect tab.value("Try a name") == "Amara Okafor" and tab.is_disabled("Undo")
  tab.click("Redo")
  expect box_width(tab, ".stage", plate_layer) == "190"
}

test "a preset replaces the template until that's undone" {
  tab = open_tab("/")
  tab.type("Try a name", "Jo")
  choose_preset(tab, "Podcast")
  expect parts(tab) == ["Fixed · 20 f", "Repeating · 18 f", "Fixed · 16 f"]
  tab.click("Undo")
  expect box_width(tab, ".stage", plate_layer) == "190"
}
