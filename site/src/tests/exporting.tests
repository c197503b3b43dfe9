import csv
import json
import test_tabs { BrowserTab, css, open_tab }
import ../state/ruler { Ruler }
import ./helpers {
  EvenRuler, bad_timecodes, bo_and_ann, choose_preset, download, download_csv, download_json, enter,
  go_to, go_to_frame, open_with_list, set_rate,
}

with test_tabs, Ruler = EvenRuler {}

fn frames_and_values(layer: json.Node, property: Str) -> Text {
  var found = List<Text>()
  for key in layer.at("keyframes").at(property).items() {
    found.push("{key.at("frame").int()}={key.at("value").float()}")
  }

  found.join(" ")
}

test "the JSON has the ready captions' keyframes, and only the reasons for the rest" {
  tab = open_with_list("Bo, Vet, 1\nAnn Lee, Cook, 7")
  tab.click("Export")
  expect tab.is_visible("Keyframes for 1 caption")
    and tab.texts(css(".left-out button")) == ["1. Bo"]
  file = download_json(tab)
  expect file.at("captions").item(1).at("number").opt_int() is none
  expect file.at("left_out").item(0).at("problems").item(0).text().starts_with("Too short.")
  expect file.at("frame_rate").decode<List<Int>>() == [25, 1]

  // The middle's 140 frames go 63 to the underline, and 77 to the pulse, which is two cycles.
  caption = file.at("captions").item(0)
  layers = caption.at("layers")
  expect caption.at("number").int() == 2 and caption.at("frames").int() == 175
  expect caption.at("parts").item(2).at("held").int() == 17
  expect layers.item(0).at("text").text() == "Ann Lee"
    and layers.item(5).at("width").int() == 7 * 34 + 122
  expect frames_and_values(layers.item(0), "x") == "0=160 6=160 18=196"
  expect frames_and_values(layers.item(1), "y") == "0=932"
  expect frames_and_values(layers.item(2), "x") == "0={160 + 7 * 34 + 78}"
  expect frames_and_values(layers.item(3), "scale") == "0=100 83=100 107=340 113=100 137=340"
  expect frames_and_values(layers.item(4), "wipe") == "0=0 20=0 83=100 163=100 174=0"
}

test "the CSV has a row for each keyframe, and can't run a name as a formula" {
  tab = open_with_list("=Ann, Cook, 7")
  tab.click("Export")
  file = download(tab, "Download CSV")
  expect file.body.starts_with("\u{feff}")
  expect csv.rows(file.text(), ',')[..4].map(cells => cells.join(",")) == [
    "caption,name,role,frames,layer,width,height,property,frame,value,bezier,layer_number,anchor,frame_rate,in,out",
    "1,'=Ann,Cook,175,Name,136,68,x,0,160,,1,left,25,,",
    "1,'=Ann,Cook,175,Name,136,68,x,6,160,0.3333 1 0.6667 1,1,left,25,,",
    "1,'=Ann,Cook,175,Name,136,68,x,18,196,,1,left,25,,",
  ]
}

test "the example's CSV gives each layer's number and anchor, and the frame rate" {
  (choice, rate) = each(("25 fps", "25"), ("29.97 fps", "30000/1001"))
  tab = open_tab("/")
  tab.click("Template")
  tab.type("Frame rate", choice)
  tab.click("Export")
  rows = download_csv(tab)
  expect rows[1][7..].join(",") == "x,0,160,,1,left,{rate},,"
  dots = rows.filter(row => row[4] == "Dot")
  expect Set.of(dots.map(row => row[11..].join(","))) == Set.of(["3,center,{rate},,"])
}

test "with nothing ready there's nothing to download, and a flagged caption is a click away" {
  tab = open_with_list("Bo, Vet, 1\nCy, Pilot")
  tab.click("Export")
  expect tab.is_disabled("Download JSON") and tab.is_disabled("Download CSV")
  tab.click("2. Cy")
  expect tab.value("Name") == "Cy"
}

test "a caption that overflows is in neither file" {
  tab = open_with_list("{"W".repeat(46)}, Vet, 9\n{"M".repeat(45)}, Vet, 9")
  tab.click("Export")
  file = download_json(tab)
  expect file.at("captions").item(0).at("number").int() == 2
  expect file.at("left_out").item(0).at("problems").item(0).text()
    == "Overflows. “Name plate” runs {160 + 46 * 34 + 122 - 1824} px past the safe area."
  expect Set.of(download_csv(tab)[1..].map(row => row[0].to_int() else 0)) == Set.of([2])
}

test "nor is one whose name pulses off its background" {
  tab = open_with_list(
    "Ingrid Solberg,Pilot,80f\nIngrid Solberg,Pilot,79f\nLi Wei,Director of coastal research,8"
  )
  go_to(tab, "Design")
  choose_preset(tab, "Not animated yet")
  go_to_frame(tab, 50)
  tab.click("Keyframe for Scale")
  for (frame, scale) in [(55, "130"), (60, "100")] {
    go_to_frame(tab, frame)
    enter(tab, "Scale", scale)
  }

  tab.click("Hold, Stretchable, 50 frames")
  tab.click("Repeating")
  tab.click("Export")
  expect tab.is_visible("Keyframes for 2 captions")
  expect tab.texts(css(".left-out button")) == ["1. Ingrid Solberg"]
  expect tab.texts(css(".left-out .flags")) == ["Overflows"]
}

// Each exported caption's name, frames, In and Out, which both files have to agree on.
fn exported_places(tab: BrowserTab) -> List<Text> {
  tab.click("Export")
  file = download_json(tab)
  var places = List<Text>()
  for it in file.at("captions").items() {
    (start, end) = (it.at("in").opt_text() else "", it.at("out").opt_text() else "")
    places.push("{it.at("name").text()},{it.at("frames").int()},{start},{end}")
  }

  rows = download_csv(tab)[1..].map(row => "{row[1]},{row[3]},{row[14..].join(",")}")
  expect Set.of(rows) == Set.of(places)
  places
}

test "both files have a placed caption's In and Out" {
  expect exported_places(open_with_list(bo_and_ann))
    == ["Bo Yang,112,10:01:15:00,10:01:19:12", "Ann Lee,125,10:01:10:00,10:01:15:00"]
}

test "a caption without a place has neither, and one with a bad timecode is left out" {
  expect exported_places(open_with_list(bad_timecodes))
    == ["Ann Lee,125,00:00:10:00,00:00:15:00", "Gus Orr,100,,"]
}

test "drop-frame timecodes are written out with a semicolon" {
  tab = open_with_list("Name,In,Duration\nAnn Lee,00:00:56:00,120f")
  set_rate(tab, "29.97 fps", flips_drop_frame: true)
  expect exported_places(tab) == ["Ann Lee,120,00:00:56;00,00:01:00;02"]
}
