import test_tabs { css }
import ../state/ruler { Ruler }
import ./helpers { EvenRuler, bo_and_ann, download_json, open_with_list, statuses, verdict }

with test_tabs, Ruler = EvenRuler {}

test "captions may touch, but those that share a frame are both flagged" {
  tab = open_with_list(bo_and_ann)
  expect statuses(tab) == ["Ready", "Ready"] and tab.texts(css(".time")) == ["4.48 s", "5.00 s"]
  tab.type("In", "10:01:14:23")
  expect statuses(tab) == ["Overlaps", "Overlaps"] and tab.texts(css(".time"))[0] == "4.56 s"
  expect verdict(tab) == ["Overlaps. It shares 2 frames with caption 2 (Ann Lee)."]
  tab.click("Caption 2: Ann Lee")
  expect verdict(tab) == ["Overlaps. It shares 2 frames with caption 1 (Bo Yang)."]
  tab.click("Undo")
  expect statuses(tab) == ["Ready", "Ready"]
}

test "a caption that's flagged already still overlaps" {
  tab = open_with_list("Name,In,Duration\nAnn Lee,00:00:10:00,5\n,00:00:14:24,5")
  expect statuses(tab) == ["Overlaps", "No name Overlaps"]
  expect verdict(tab) == ["Overlaps. It shares 1 frame with caption 2."]
}

test "a name with brackets of its own is given whole, in Check and in the JSON" {
  tab = open_with_list(
    "Name,In,Duration\nAnn Lee (Chair),01:00:00:00,5\nBo Yang,01:00:04:00,5\nCy Roe,02:00:00:00,5"
  )
  problem = "Overlaps. It shares 25 frames with caption 1 (Ann Lee (Chair))."
  tab.click("Caption 2: Bo Yang")
  expect verdict(tab) == [problem] and tab.texts(css(".verdict bdi")) == ["Ann Lee (Chair)"]
  tab.click("Export")
  file = download_json(tab)
  left_out = file.at("left_out").item(1)
  expect left_out.at("name").text() == "Bo Yang"
  expect left_out.at("problems").decode<List<Text>>() == [problem]
}
