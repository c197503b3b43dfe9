import test_tabs { css, open_tab }
import ../state/ruler { Ruler }
import ./helpers { EvenRuler, enter, parts }

with test_tabs, Ruler = EvenRuler {}

test "a part is marked and resized, and a cycle that would jump is pointed out" {
  tab = open_tab("/")
  tab.click("Pulse, Repeating, 30 frames")
  expect tab.count(css(".alert")) == 0
  tab.click("Underline, Stretchable, 25 frames")
  expect tab.is_visible(
    "Something moves here, so every caption gives this part at least 25 frames."
  )
  tab.click("Repeating")
  enter(tab, "One cycle", "12")
  expect parts(tab) == ["Fixed · 20 f", "Repeating · 12 f", "Repeating · 30 f", "Fixed · 15 f"]
  expect tab.texts(css(".alert"))
    == ["This cycle doesn't end as it begins, so these will jump: Underline."]
}

test "parts can be deleted until one is left, and the playhead stays within them" {
  tab = open_tab("/")
  tab.click("Exit, Fixed, 15 frames")
  for _ in 0..3 { tab.click("Delete part") }
  expect parts(tab) == ["Fixed · 20 f"] and tab.is_disabled("Delete part")
  expect tab.texts(css(".clock")) == ["Frame 20 0.80 s"]
}

test "a new frame rate keeps each part's frames" {
  tab = open_tab("/")
  tab.click("Template")
  tab.type("Frame rate", "50 fps")
  expect parts(tab)[0] == "Fixed · 20 f" and tab.texts(css(".clock")) == ["Frame 54 1.08 s"]
}
