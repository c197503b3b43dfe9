import test_tabs { css, wait }
import ../state/ruler { Ruler }
import ./helpers { EvenRuler, box_width, go_to, open_with_list, plate_layer }

with test_tabs, Ruler = EvenRuler {}

test "the captions enter together, and each leaves in its own time" {
  tab = open_with_list("Ann, Cook, 3\nBo, Vet, 5")
  go_to(tab, "Wall")
  wait(3500ms)
  expect tab.texts(css(".tile text")) == ["Vet", "Bo"]
  tab.type("Playhead", "7")
  expect box_width(tab, ".tile:first-of-type", plate_layer) == "{224.0 * 0.875}"
  expect box_width(tab, ".tile:last-of-type", plate_layer) == "{190.0 * 0.875}"
  tab.click("Caption 2: Bo")
  expect tab.value("Name") == "Bo"
}

test "a long list is in pages, and waits to be played if motion is reduced" {
  tab = open_with_list("Ann, Cook, 3\n".repeat(49) + "Bo, Vet, 1")
  tab.set_reduced_motion(true)
  go_to(tab, "Wall")
  expect tab.count(css(".tile")) == 48 and tab.is_visible("Play")
  tab.click(css("nav button", text: "2"))
  expect tab.texts(css(".tile small")) == ["49. Ann", "50. Bo"]
  tab.click("Flagged 1")
  expect tab.texts(css(".tile small")) == ["50. Bo"]
}
