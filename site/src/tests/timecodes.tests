import test_tabs { BrowserTab, open_tab }
import ../state/ruler { Ruler }
import ./helpers {
  EvenRuler, bad_timecodes, choose_preset, go_to, open_with_list, set_rate, statuses, verdict,
}

with test_tabs, Ruler = EvenRuler {}

// What's written in the three fields, with what's worked out for an empty one in brackets.
fn times(tab: BrowserTab) -> List<Text> {
  ["In", "Out", "On screen for"].map(field => {
    written = tab.value(field)
    if written.is_empty() { "[{tab.attribute(field, "placeholder") else ""}]" } else { written }
  })
}

test "an In alone isn't a screen time, and a screen time gives the Out" {
  tab = open_with_list("Name,Role,In\nAnn Lee,Cook,00:00:40:00")
  expect statuses(tab) == ["No time"]
  tab.type("On screen for", "5")
  expect statuses(tab) == ["Ready"] and times(tab) == ["00:00:40:00", "[00:00:45:00]", "5"]
}

test "an In and an Out give the screen time, and outlast a reload and a new frame rate" {
  tab = open_with_list("Name,Start,End\nAnn Lee,00:00:40:00,00:00:45:10")
  expect statuses(tab) == ["Ready"] and tab.value("Role") == ""
  expect times(tab) == ["00:00:40:00", "00:00:45:10", "[5.40 s]"]
  tab.reload()
  set_rate(tab, "50 fps")
  expect times(tab) == ["00:00:40:00", "00:00:45:10", "[5.20 s]"]
}

test "a screen time and an Out replace each other, but emptying one leaves the other" {
  tab = open_with_list("Name,In,Out,Duration\nBo Yang,00:00:12:00,00:00:17:00,4")
  tab.type("On screen for", "")
  expect times(tab)[1..] == ["00:00:17:00", "[5.00 s]"]
  tab.click("Undo")
  tab.type("Out", "")
  expect times(tab)[1..] == ["[00:00:16:00]", "4"]
  tab.type("Out", "00:00:18:00")
  expect times(tab)[1..] == ["00:00:18:00", "[6.00 s]"]
  tab.type("On screen for", "3")
  expect times(tab)[1..] == ["[00:00:15:00]", "3"]
}

test "each bad timecode says why, and has no place" {
  tab = open_with_list(bad_timecodes)
  expect statuses(tab) == ["Ready"] + List.filled(5, Text("Bad timecode")) + ["Ready"]
  for (caption, why) in [
    ("2: Bo Yang", "Its In and Out are 125 frames apart, but its screen time is 100."),
    ("3: Cy Roe", "Its In doesn't exist at 25 frames a second."),
    ("4: Di Fox", "It has an Out, but no In."),
    ("5: Ed Poe", "Its Out isn't after its In."),
    ("6: Flo Ng", "Its Out reaches 24 hours."),
  ] {
    tab.click("Caption {caption}")
    expect verdict(tab) == ["Bad timecode. {why}"]
  }
}

test "a line that's longer than its header isn't timed by its Out, and nor is one of over ten minutes" {
  tab = open_with_list(
    "Name,In,Out,Role\nAnn,00:00:10:00,00:10:10:01,Cook\nBo,01:00:40:00,01:00:45:00,Head, Sales"
  )
  expect statuses(tab) == ["No time", "No time"]
  expect verdict(tab) == ["No time. Its In and Out are over ten minutes apart."]
}

test "the Drop-frame switch is there at 29.97 and 59.94, and changes how timecodes count" {
  tab = open_with_list("Name,Role,In,Out\nAnn Lee,Cook,00:00:58;00,00:01:03;00")
  set_rate(tab, "29.97 fps")
  expect verdict(tab) == [
    "Bad timecode. Its In has a semicolon, which needs 29.97 or 59.94 fps and the Template tab's Drop-frame switch.",
  ]
  set_rate(tab, "29.97 fps", flips_drop_frame: true)
  expect times(tab)[2] == "[4.94 s]"
  tab.type("In", "00:00:56;00")
  tab.type("On screen for", "120f")
  expect times(tab)[1] == "[00:01:00;02]"
  tab.type("In", "00:01:00;01")
  expect verdict(tab)
    == ["Bad timecode. Its In doesn't exist at 29.97 frames a second, drop-frame."]
  tab.type("In", "00:10:00;00")
  expect statuses(tab) == ["Ready"]
  tab.type("In", "00:00:58:00")
  tab.type("Out", "00:01:03:00")
  set_rate(tab, "29.97 fps", flips_drop_frame: true)
  expect times(tab)[2] == "[5.00 s]"
}

test "the switch is off at first, and outlasts a preset and a reload" {
  tab = open_tab("/")
  tab.click("Template")
  expect not tab.is_visible("Drop-frame")
  tab.type("Frame rate", "59.94 fps")
  expect not tab.is_checked("Drop-frame")
  tab.click("Drop-frame")
  choose_preset(tab, "Podcast")
  tab.reload()
  tab.click("Template")
  expect tab.is_checked("Drop-frame")
}

test "the day's last frames are flagged when the rate goes down, and shown when it goes back" {
  tab = open_with_list("Name,In,Duration\nAnn Lee,23:59:50:30,5\nBo,23:59:40:00,5")
  set_rate(tab, "60 fps")
  expect statuses(tab) == ["Ready", "Ready"]
  tab.click("Undo")
  expect statuses(tab) == ["Bad timecode", "Ready"]
  tab.click("Redo")
  expect times(tab) == ["23:59:50:30", "[23:59:55:30]", "5"]
}

test "a project that was saved before timecodes opens as it was" {
  tab = open_with_list("Ann Lee,Cook,00:00:40:00")
  saved = tab.stored(:local, "titles") else panic("it was saved")
  older = saved.replace(`,"start":"","end":""`, "").replace(`,"is_drop_frame":false`, "")
  expect not older.contains(`"start"`) and not older.contains("drop")
  tab.store(:local, "titles", older)
  tab.reload()
  go_to(tab, "Check")
  expect statuses(tab) == ["Ready"]
    and times(tab) == ["[HH:MM:SS:FF]", "[HH:MM:SS:FF]", "00:00:40:00"]
}
