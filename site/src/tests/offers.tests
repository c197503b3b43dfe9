// The longer screen time that Check offers a flagged caption.
import test_tabs { BrowserTab, css, open_tab }
import ../state/ruler { Ruler }
import ./helpers {
  EvenRuler, counts, open_check, open_with_list, select_part, set_rate, statuses, verdict,
}

with test_tabs, Ruler = EvenRuler {}

fn offers(tab: BrowserTab) -> List<Text> { tab.texts(css(".verdict button")) }

fn frames(tab: BrowserTab) -> Text { tab.texts(css(".ribbon text"))[1] }

test "a short caption is lengthened only when that's asked for, and to just enough" {
  tab = open_check()
  tab.click("Caption 4: Priya Raghunathan")
  expect verdict(tab)
    == ["Too short. It has 75 frames, and needs 110: 35 to enter and exit, and 75 to be read."]
  tab.click("Make it 4.40 s")
  expect verdict(tab) == ["Ready. Its words keep still for 75 frames, and take 75 to read."]
  expect counts(tab) == ["All 40", "Flagged 3", "Ready 37"]
  tab.click("Undo")
  expect tab.value("On screen for") == "3"
}

fn short_before(start: Str) -> Text {
  "Name,Role,In,Out\nBo Yang,Vet,00:00:10:00,00:00:12:00\nAnn Lee,Cook,{start},00:00:17:10"
}

test "a longer screen time that just fits is offered, and moves the Out" {
  tab = open_with_list(short_before("00:00:12:10"))
  expect statuses(tab) == ["Too short", "Ready"]
  tab.click("Make it 2.40 s")
  expect statuses(tab) == ["Ready", "Ready"]
  expect tab.value("Out") == "" and tab.attribute("Out", "placeholder") == "00:00:12:10"
}

test "one that would overlap isn't, and the page says who's in the way" {
  tab = open_with_list(short_before("00:00:12:09"))
  expect statuses(tab) == ["Too short", "Ready"] and offers(tab) == []
  expect verdict(tab)[1..] == ["It needs 2.40 s, but caption 2 (Ann Lee) is in the way."]
}

test "nor is one that would take the Out to 24 hours" {
  tab = open_with_list("Name,Role,In,Duration\nAnn Lee,Cook,23:59:58:00,1")
  expect verdict(tab) == [
    "Too short. It has 25 frames, and needs 60 to play without being sped up.",
    "It needs 2.40 s, but its Out would reach 24 hours.",
  ]
  expect offers(tab) == []
}

test "nothing is offered if every part is fixed" {
  tab = open_tab("/")
  for index in [1, 2] {
    select_part(tab, index)
    tab.click("Fixed")
  }

  tab.click("Paste list")
  tab.paste("List", "Ann Lee,Cook,5")
  tab.click("Replace the list")
  expect verdict(tab)
    == ["Can't stretch. Every part of the template is fixed. Mark one as stretchable or repeating."]
  expect offers(tab) == []
}

test "nothing is offered beside a bad timecode, so mending the In gives the whole caption" {
  (start, end) =
    each(("1:00:00:00", "01:00:08:00"), ("01:00:00;00", "01:00:08;00"), ("", "01:00:08:00"))
  tab = open_with_list("Name,Role,In,Out\nAnn Lee,Cook,{start},{end}")
  expect statuses(tab) == ["Bad timecode"] and offers(tab) == []
  if end.has(';') { return }
  tab.type("In", "01:00:00:00")
  expect statuses(tab) == ["Ready"] and frames(tab) == "This caption · 200 frames"
}

test "a screen time that can't be read isn't replaced by less than the In and Out give" {
  tab = open_with_list(
    "Name,Role,In,Out,Duration\nAnn Lee,Cook,01:00:00;00,01:00:08;00,00:00:08;00"
  )
  set_rate(tab, "29.97 fps", flips_drop_frame: true)
  expect statuses(tab) == ["No time"] and offers(tab) == []
  tab.type("On screen for", "")
  expect statuses(tab) == ["Ready"] and frames(tab) == "This caption · 240 frames"
}

test "nor is a place of over ten minutes cut short" {
  tab = open_with_list("Name,Role,In,Out\nAnn Lee,Cook,01:00:00:00,01:20:00:00")
  expect statuses(tab) == ["No time"] and offers(tab) == []
}

test "a time is still offered if the Out is no later, or isn't written" {
  rest = each("01:00:01:00,", ",", "01:00:02:10,soon")
  tab = open_with_list("Name,Role,In,Out,Duration\nAnn Lee,Cook,01:00:00:00,{rest}")
  expect offers(tab) == ["Make it 2.40 s"]
  tab.click("Make it 2.40 s")
  expect statuses(tab) == ["Ready"] and tab.attribute("Out", "placeholder") == "01:00:02:10"
}
