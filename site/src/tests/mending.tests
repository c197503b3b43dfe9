import test_tabs { css, open_tab }
import ../state/ruler { Ruler }
import ./helpers { EvenRuler, counts, go_to, open_check, verdict }

with test_tabs, Ruler = EvenRuler {}

test "each of a caption's problems is given, and goes as it's mended" {
  tab = open_check()
  tab.click("Caption 7: Dr. Maximiliane von Hohenberg-Wolkenstein-Rodenegg")
  tab.type("On screen for", "a while")
  expect verdict(tab) == [
    "No time. Write a screen time of up to ten minutes, such as 4.5, 110f or 00:00:04:10.",
    "Overflows. “Name plate” runs {160 + 50 * 34 + 122 - 1824} px past the safe area.",
  ]
  tab.type("On screen for", "100f")
  tab.type("Name", " ")
  expect verdict(tab) == ["No name. Give this caption a name."]
  tab.type("Name", "Max Berg")
  expect verdict(tab) == ["Ready. Its words keep still for 65 frames, and take 35 to read."]
}

test "a name that moves in its cycle makes a caption hard to read" {
  tab = open_tab("/")
  tab.type("Opacity", "80")
  go_to(tab, "Check")
  tab.type("On screen for", "90f")
  expect verdict(tab) == ["Hard to read. Its words keep still for 25 frames, and take 44 to read."]
}

test "removing a caption selects the next" {
  tab = open_check()
  tab.click("Remove caption")
  expect tab.value("Name") == "Mateo Quispe" and counts(tab)[0] == "All 39"
  expect tab.texts(css(".result text")) == ["Net mender", "Mateo Quispe"]
}
