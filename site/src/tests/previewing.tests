import test_tabs { BrowserTab, css, open_tab }
import ../state/ruler { Ruler }
import ./helpers { EvenRuler, bad_timecodes, names, offer, roles, set_rate }

with test_tabs, Ruler = EvenRuler {}

fn previewed(tab: BrowserTab) -> List<Text> {
  tab.texts(css(".preview td:has(span)")).chunks(3).map(cells => cells.join("|"))
}

test "the table shows how a list is read, and follows the typing" {
  tab = offer("Ann Lee;Cook;4,4\nBo Yang;Vet;110f\nCy Roe;Pilot;soon")
  expect previewed(tab) == ["Ann Lee|Cook|4.40 s", "Bo Yang|Vet|4.40 s", "Cy Roe|Pilot|No time"]
  tab.type("List", tab.value("List").replace("soon", "5"))
  expect previewed(tab)[2..] == ["Cy Roe|Pilot|5.00 s"]
  tab.type("List", "Ann;4,5\nBo;Cook;3,5")
  expect previewed(tab) == ["Ann;4||5.00 s", "Bo;Cook;3||5.00 s"]
  tab.type("List", "Ann,Cook,4\n\"Bo,Vet,5")
  expect previewed(tab) == []
}

test "the captions in the table are the ones that are taken, at the project's frame rate" {
  tab = open_tab("/")
  tab.click("Template")
  tab.type("Frame rate", "50 fps")
  tab.click("Paste list")
  tab.paste(
    "List",
    [
      "Episode 4", "#,Role,Name,Frames", "1,Cook, Ann   Lee ,110", "", "2,,Bo,4 s",
      `3,"Head, Sales",Cy,"1,000"`, "4,Vet,,99999", "1,Cook,Ann Lee,110",
    ].join("\n"),
  )
  expect previewed(tab) == [
    "Episode 4||No time",
    "Ann Lee|Cook|2.20 s",
    "Bo||4.00 s",
    "Cy|Head, Sales|No time",
    "|Vet|No time",
    "Ann Lee|Cook|2.20 s",
  ]
  tab.click("Replace the list")
  expect names(tab) == ["Episode 4", "Ann Lee", "Bo", "Cy", "", "Ann Lee"]
  expect roles(tab) == ["", "Cook", "", "Head, Sales", "Vet", "Cook"]
  expect tab.texts(css(".time > span")) == ["2.20 s", "4.00 s", "2.20 s"]
}

fn timecodes(tab: BrowserTab, within: Str) -> List<Text> { tab.texts(css("{within} .timecodes")) }

test "both tables show each In and Out, if the list has any" {
  tab = offer("Name,Role,In,Out,Duration\nAnn Lee,Cook,,,5")
  expect tab.texts(css(".preview th")) == ["Name", "Role", "Screen time"]
  tab.type("List", bad_timecodes.replace("00:00:15:00,5", ",5"))
  expect tab.texts(css(".preview th")) == ["Name", "Role", "In / Out", "Screen time"]
  shown = timecodes(tab, ".preview")
  expect shown == [
    "00:00:10:00 00:00:15:00", "00:00:12:00 00:00:17:00", "00:00:30:25", "00:00:45:00",
    "00:00:50:00 00:00:50:00", "23:59:56:00", "",
  ]
  expect tab.count(css(".preview .badge", text: "Bad timecode")) == 5
  expect timecodes(tab, ".captions") == []
  tab.click("Replace the list")
  expect timecodes(tab, ".captions") == shown
}

test "they count as the project does, and the Out gives the screen time" {
  tab = open_tab("/")
  set_rate(tab, "29.97 fps", flips_drop_frame: true)
  expect not tab.has_text(css(".captions"), "In / Out")
  tab.click("Paste list")
  tab.paste("List", "Name,In,Out\nAnn Lee,00:00:58:00,00:01:03:00\nBo,00:02:00;02,00:03:30;00")
  expect tab.texts(css(".found")) == ["Found 2 captions. 1 caption runs over a minute."]
  expect tab.texts(css(".preview .time"))[0] == "4.94 s"
  tab.click("Replace the list")
  expect tab.has_text(css(".captions"), "In / Out")
  expect timecodes(tab, ".captions")[0] == "00:00:58;00 00:01:03;00"
}

fn expect_in_view(tab: BrowserTab, target: Str, width: Int, bottom: F64) {
  box = tab.bounding_box(target)
  expect 0.0 <= box.x and box.x + box.width <= F64(width)
  expect 0.0 <= box.y and box.y + box.height <= bottom
}

test "the last of 2,000 rows can be reached, and the buttons stay in view" {
  set_time_limit(120s)
  (width, height) = each((1280, 800), (900, 420), (390, 700))

  // A row that's marked as over a minute is taller than the rest.
  times = ["90", "4", "4"]
  lines = List.filled_by(2000, index => "{index},Guest {index + 1},Cook,{times[index % 3]}")
  tab = offer("#,Name,Role,Duration\n{lines.join("\n")}")
  tab.resize(width, height)
  expect_in_view(tab, "Replace the list", width, F64(height))
  if width < 860 { tab.scroll_by(css(".sides"), 0.0, 1000.0) }
  tab.scroll_by(css(".preview"), 0.0, 1_000_000.0)
  expect previewed(tab).last() == "Guest 2000|Cook|4.00 s"
  expect_in_view(tab, css(".words", text: "Guest 2000"), width, tab.bounding_box("Cancel").y)
  expect not tab.overflows_horizontally(css(".preview"))
  for button in ["Cancel", "Add to the list", "Replace the list"] {
    expect_in_view(tab, button, width, F64(height))
  }

  tab.type("List", "Ann Lee,Cook,5")
  expect previewed(tab) == ["Ann Lee|Cook|5.00 s"]
}

test "nothing in the dialog scrolls sideways" {
  (width, height) = each((1400, 850), (390, 700))
  tab = offer("Ann Lee,Cook,5")
  tab.resize(width, height)
  expect previewed(tab) == ["Ann Lee|Cook|5.00 s"]
  for scroller in ["dialog", ".sides", ".preview", "textarea"] {
    expect not tab.overflows_horizontally(css(scroller))
  }
}
