import test_tabs { css }
import ../state/ruler { Ruler }
import ./helpers { EvenRuler, counts, go_to, names, open_check, statuses }

with test_tabs, Ruler = EvenRuler {}

test "the captions that are too short or too wide are listed" {
  tab = open_check()
  expect counts(tab) == ["All 40", "Flagged 4", "Ready 36"] and tab.is_visible("4 flagged")
  tab.click("Flagged 4")
  expect tab.texts(css(".position")) == ["4", "7", "10", "20"]
  expect tab.texts(css(".time")) == ["3.00 s", "9.00 s", "1.20 s", "4.40 s"]
  expect statuses(tab) == ["Too short", "Overflows", "Too short", "Too short"]
  tab.type("Search", "deckhand")
  expect names(tab) == ["Sam Cole"]
}

test "the flags follow the template" {
  tab = open_check()
  go_to(tab, "Design")
  expect tab.is_visible("36 of 40 ready")
  tab.click("Template")
  tab.type("Reading speed", "30")
  go_to(tab, "Check")
  tab.click("Flagged 2")
  expect tab.texts(css(".position")) == ["7", "10"]
}
