import test_tabs { BrowserTab, css }
import ../rules/roster { read_list }
import ../rules/sheets { Sheet, number_in }
import ../state/ruler { Ruler }
import ./helpers { EvenRuler, download_json, go_to, names, offer, open_with_list, roles, statuses }

with test_tabs, Ruler = EvenRuler {}

// A test that calls this runs once with commas, and once with tabs.
fn offer_lines(lines: [Str]) -> BrowserTab { offer(lines.join("\n").replace(",", each(",", "\t"))) }

fn sources(tab: BrowserTab) -> List<Text> { tab.texts(css(".sources li")) }

// Returns the first caption's name, role and screen time.
fn accept(tab: BrowserTab) -> List<Text> {
  tab.click("Replace the list")
  ["Name", "Role", "On screen for"].map(field => tab.value(field))
}

fn exported_frames(tab: BrowserTab) -> List<Int> {
  tab.click("Export")
  file = download_json(tab)
  tab.press("escape")
  var frames = List<Int>()
  for caption in file.at("captions").items() { frames.push(caption.at("frames").int()) }
  frames
}

test "a sheet's row numbers are ignored" {
  tab = offer_lines(["#,Name,Role,Duration (s)", "7,Ann Lee,Cook,5", "8,Bo Yang,Vet,4"])
  expect sources(tab) == [
    "The name comes from “Name”.",
    "The role comes from “Role”.",
    "The screen time comes from “Duration (s)”.",
    "Ignored: “#”.",
  ]
  expect accept(tab) == ["Ann Lee", "Cook", "5"]
  expect statuses(tab) == ["Ready", "Ready"]
  expect exported_frames(tab) == [125, 100]
}

test "a count of frames outlasts a reload and a new frame rate" {
  heading = each("Duration (frames)", "Frames")
  tab = offer_lines([
    "Name,Role,{heading}",
    "Ann Lee,Cook,110",
    "Bo Yang,Vet,4 s",
    "Cy Roe,Pilot,4.5",
  ])
  expect sources(tab)[2..] == ["The screen time comes from “{heading}”, in frames."]
  expect accept(tab) == ["Ann Lee", "Cook", "110f"]
  expect statuses(tab) == ["Ready", "Ready", "No time"]
  expect exported_frames(tab) == [110, 100]
  tab.reload()
  go_to(tab, "Design")
  tab.click("Template")
  tab.type("Frame rate", "50 fps")
  expect exported_frames(tab) == [110, 200]
}

test "In and Out are named, and the screen time is what's between them" {
  tab = offer_lines(["Name,Role,In,Out", "Ann Lee,Cook,00:01:10:00,00:01:15:00"])
  expect sources(tab)[2..]
    == ["The screen time is Out minus In.", "The In comes from “In”.", "The Out comes from “Out”."]
  expect accept(tab) == ["Ann Lee", "Cook", ""]
  expect statuses(tab) == ["Ready"] and exported_frames(tab) == [125]
}

test "a duration is found after the timecodes" {
  tab = offer_lines([
    "Name,Role,TC In,TC Out,Duration (s)",
    "Ann Lee,Cook,00:01:10:00,00:01:15:00,5",
  ])
  expect accept(tab) == ["Ann Lee", "Cook", "5"]
  expect exported_frames(tab) == [125]
}

const crew = ["No.,Name,Organisation,Duration", "7,Ann Lee,RNLI,5"]

test "an unknown heading gives no role" {
  tab = offer_lines(crew)
  expect sources(tab) == [
    "The name comes from “Name”.",
    "Found no role column.",
    "The screen time comes from “Duration”.",
    "Ignored: “No.”, “Organisation”.",
  ]
  expect accept(tab) == ["Ann Lee", "", "5"]
  expect exported_frames(tab) == [125]
}

test "a heading can be retyped in the dialog" {
  tab = offer_lines(crew)
  tab.type("List", tab.value("List").replace("Organisation", "Role"))
  expect sources(tab)[1..]
    == ["The role comes from “Role”.", "The screen time comes from “Duration”.", "Ignored: “No.”."]
  expect accept(tab) == ["Ann Lee", "RNLI", "5"]
}

test "three columns with the name first are all named" {
  tab = offer_lines(["Name,What they do,How long", "Ann Lee,Cook,5"])
  expect sources(tab) == [
    "The name comes from “Name”.",
    "The role comes from “What they do”.",
    "The screen time comes from “How long”.",
  ]
  expect accept(tab) == ["Ann Lee", "Cook", "5"]
  expect exported_frames(tab) == [125]
}

test "Secs isn't a role" {
  tab = offer_lines(["Name,Secs", "Ann Lee,5"])
  expect accept(tab) == ["Ann Lee", "", "5"]
  expect exported_frames(tab) == [125]
}

test "a header is known without a heading for the name, which can then be retyped" {
  tab = offer("Guest,Role,Frames\nAnn Lee,Cook,110")
  expect sources(tab) == [
    "Found no name column.",
    "The role comes from “Role”.",
    "The screen time comes from “Frames”, in frames.",
    "Ignored: “Guest”.",
  ]
  tab.type("List", tab.value("List").replace("Guest", "Name"))
  expect accept(tab) == ["Ann Lee", "Cook", "110f"]
}

test "a blank or repeated heading is told by its place, and a list with no header names none" {
  tab = offer_lines([",Name,Time,Role,Time", "7,Ann Lee,5,Cook,9"])
  expect sources(tab)[2..]
    == ["The screen time comes from “Time” (column 3).", "Ignored: column 1, “Time” (column 5)."]
  tab.type("List", "Ann Lee,Cook,5")
  expect sources(tab) == []
}

test "a header of bars is found under a title, though other separators are all round it" {
  tab = open_with_list(
    "Harbor stories; part 2\nName|Role|Duration\nAnn Lee|Head, Sales|4,4\nBo Yang|Vet;\tsurgeon|110f"
  )
  expect names(tab) == ["Harbor stories; part 2", "Ann Lee", "Bo Yang"]
  expect roles(tab) == ["", "Head, Sales", "Vet; surgeon"]
  expect statuses(tab) == ["No time", "Ready", "Ready"]
  expect tab.texts(css(".time > span")) == ["4.40 s", "4.40 s"]
}

test "a line with a cell too many has no time, and what its field holds depends on the header" {
  (list, time) = each(
    ("Ann Lee;Cook;4;5", "4;5"),
    ("Name;Role;Duration\nAnn Lee;Cook;4;5", "4 | 5"),
    ("#;Name;Role;Duration\n7;Ann Lee;Cook;4;5", ""),
  )
  tab = offer(list)
  expect accept(tab) == ["Ann Lee", "Cook", time] and statuses(tab) == ["No time"]
}

// The cells of the columns that a sentence names.
fn cells_named_by(sentence: Str, sheet: Sheet) -> List<Text> {
  var cells = List<Text>()
  for index, column in sheet.columns() {
    if [".", ",", " (column {index + 1})"].any(
      after => sentence.contains("“{column.heading()}”{after}")
    ) {
      cells.push("{number_in(index)}")
    }
  }

  cells
}

// This pastes the header alone, since a table of captions needs Chromium, and would take seconds
// for each sheet.
test "the columns that the dialog names are the ones that are read" (sheet: Sheet) {
  set_time_limit(120s)
  header = sheet.text().lines()[0]
  expect read_list(header).header == read_list(sheet.text()).header
  tab = offer(header)
  said = sources(tab)
  named = said.map(sentence => cells_named_by(sentence, sheet))
  unit = if said[2].ends_with(", in frames.") { "f" } else { "" }
  entry = read_list(sheet.text()).entries[0]
  expect [entry.name, entry.role, entry.time]
    == [named[0].join(""), named[1].join(""), named[2].join("") + unit]

  for (opening, cell) in [("The In ", entry.start), ("The Out ", entry.end)] {
    expect said
        .filter(it => it.starts_with(opening))
        .flat_map(it => cells_named_by(it, sheet))
        .join("")
      == cell
  }

  // With those that are ignored, it names every column once.
  expect named.flat_map(cells => cells).sorted()
    == List.filled_by(sheet.columns().size, index => "{number_in(index)}")
}
