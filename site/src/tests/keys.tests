// The keyboard's shortcuts, and the controls that keep a key for themselves.
import test_tabs { open_tab }
import ../state/ruler { Ruler }
import ./helpers { EvenRuler, clock, go_to, open_check }

with test_tabs, Ruler = EvenRuler {}

test "the keys step and play, except while typing" {
  tab = open_tab("/")
  tab.press("left")
  expect clock(tab) == "Frame 53"
  tab.press("space")
  tab.click("Pause")
  tab.press_in("Try a name", "space")
  tab.press_in("Try a name", "left")
  expect tab.is_visible("Play") and clock(tab) == "Frame 53"
}

test "the keys move the playhead of the screen that's open" {
  tab = open_check()
  tab.click("Caption 3: Li Wei")
  tab.press("right")
  expect clock(tab) == "Frame 41"
  go_to(tab, "Design")
  expect clock(tab) == "Frame 54"
}

test "Space still works a switch that has the focus" {
  tab = open_tab("/")
  tab.press_in("Bold", "space")
  expect not tab.is_checked("Bold") and tab.is_visible("Play")
}
