import test_tabs { css }
import ../state/ruler { Ruler }
import ./helpers { EvenRuler, bo_and_ann, open_with_list, statuses, verdict }

with test_tabs, Ruler = EvenRuler {}

test "captions may touch, but those that share a frame are both flagged" {
  tab = open_with_list(bo_and_ann)
  expect statuses(tab) == ["Ready", "Ready"] and tab.texts(css(".time")) == ["4.48 s", "5.00 s"]
  tab.type("In", "10:01:14:23")
  expect statuses(tab) == ["Overlaps", "Overlaps"] and tab.texts(css(".time"))[0] == "4.56 s"
  expect verdict(tab) == ["Overlaps. It shares 2 frames with caption 2 (Ann Lee)."]
  tab.click("Caption 2: Ann Lee")
  expect verdict(tab) == ["Overlaps. It shares 2 frames with caption 1 (Bo Yang)."]
  tab.click("Undo")
  expect statuses(tab) == ["Ready", "Ready"]
}

test "a caption that's flagged already still overlaps" {
  tab = open_with_list("Name,In,Duration\nAnn Lee,00:00:10:00,5\n,00:00:14:24,5")
  expect statuses(tab) == ["Overlaps", "No name Overlaps"]
  expect verdict(tab) == ["Overlaps. It shares 1 frame with caption 2."]
}

fn short_before(start: Str) -> Text {
  "Name,Role,In,Out\nBo Yang,Vet,00:00:10:00,00:00:12:00\nAnn Lee,Cook,{start},00:00:17:10"
}

test "a longer screen time that just fits is offered, and moves the Out" {
  tab = open_with_list(short_before("00:00:12:10"))
  expect statuses(tab) == ["Too short", "Ready"]
  tab.click("Make it 2.40 s")
  expect statuses(tab) == ["Ready", "Ready"]
  expect tab.value("Out") == "" and tab.attribute("Out", "placeholder") == "00:00:12:10"
}

test "one that would overlap isn't, and the page says who's in the way" {
  tab = open_with_list(short_before("00:00:12:09"))
  expect statuses(tab) == ["Too short", "Ready"] and tab.count(css(".verdict button")) == 0
  expect verdict(tab)[1..] == ["It needs 2.40 s, but caption 2 (Ann Lee) is in the way."]
}
