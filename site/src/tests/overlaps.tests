import test_tabs { css }
import ../state/ruler { Ruler }
import ./helpers { EvenRuler, bo_and_ann, open_with_list, statuses, verdict }

with test_tabs, Ruler = EvenRuler {}

test "captions may touch, but those that share a frame are both flagged" {
  tab = open_with_list(bo_and_ann)
  expect statuses(tab) == ["Ready", "Ready"] and tab.texts(css(".time")) == ["4.48 s", "5.00 s"]
  tab.type("In", "10:01:14:23")
  expect statuses(tab) == ["Overlaps", "Overlaps"] and tab.texts(css(".time"))[0] == "4.56 s"
  expect verdict(tab) == ["Overlaps. It shares 2 frames with caption 2 (Ann Lee)."]
  tab.click("Caption 2: Ann Lee")
  expect verdict(tab) == ["Overlaps. It shares 2 frames with caption 1 (Bo Yang)."]
  tab.click("Undo")
  expect statuses(tab) == ["Ready", "Ready"]
}

test "a caption that's flagged already still overlaps" {
  tab = open_with_list("Name,In,Duration\nAnn Lee,00:00:10:00,5\n,00:00:14:24,5")
  expect statuses(tab) == ["Overlaps", "No name Overlaps"]
  expect verdict(tab) == ["Overlaps. It shares 1 frame with caption 2."]
}
