import test_tabs { css, open_tab }
import ../state/ruler { Ruler }
import ./helpers { EvenRuler, counts, names, open_with_list, statuses }

with test_tabs, Ruler = EvenRuler {}

test "a pasted list replaces the old one, until that's undone" {
  tab = open_with_list("Ann Lee\tCook\t4\nBo\tVet\t1\nCy\tPilot\tsoon")
  expect names(tab) == ["Ann Lee", "Bo", "Cy"]
  expect statuses(tab) == ["Ready", "Too short", "No time"]
  bars = tab.bounding_boxes(css(".spans i"))[..4]
  expect bars.map(bar => (bar.width * 20.0 / bars[0].width).round()) == [20.0, 29.0, 36.0, 15.0]
  tab.click("Undo")
  expect counts(tab)[0] == "All 40"
}

test "a list that's pasted onto the page can be added, and no filter or search hides it" {
  tab = open_with_list("Ann Lee, Cook, 4")
  tab.type("Search", "Ann")
  tab.click("Flagged 0")
  tab.paste("Flagged 0", "Bo, Vet, 5\nCy, Pilot")
  expect tab.texts(css(".found")) == ["Found 2 captions, 1 without a screen time that can be read."]
  tab.click("Add to the list")
  expect names(tab) == ["Ann Lee", "Bo", "Cy"] and tab.value("Name") == "Bo"
  tab.reload()
  expect tab.is_visible("1 flagged")
}

test "an empty or broken list can't be taken, and Cancel changes nothing" {
  tab = open_tab("/")
  tab.click("Paste list")
  expect tab.is_disabled("Replace the list")
  tab.type("List", "Ann, Cook, 4\n\"Bo, Vet, 5")
  expect tab.is_visible("Line 2 can't be read. Check its quotation marks.")
  expect tab.is_disabled("Replace the list") and tab.is_disabled("Add to the list")
  tab.click("Cancel")
  expect tab.is_disabled("Undo")
}

test "a list can come from a file, if that's text" {
  tab = open_tab("/")
  tab.add_file("cast.xlsx", "application/zip", [0x50, 0x4b, 0xff])
  tab.add_file("cast.csv", "text/csv", "Ann,Cook,4".bytes)
  tab.click("Paste list")
  tab.drop_files(css(".drop-zone"), ["cast.xlsx"])
  expect tab.has_text(css(".found"), "isn't UTF-8 text")
  tab.drop_files(css(".drop-zone"), ["cast.csv"])
  expect tab.texts(css(".found")) == ["Found 1 caption."]
}

test "removing the last caption leaves advice" {
  tab = open_with_list("Ann, Cook, 4")
  tab.click("Remove caption")
  expect tab.is_visible("Paste a list of names, roles and screen times to make some captions.")
}
