// The screen time that Check offers a caption that has timecodes.
import test_tabs { BrowserTab, css }
import ../state/ruler { Ruler }
import ./helpers { EvenRuler, open_with_list, set_rate, statuses }

with test_tabs, Ruler = EvenRuler {}

fn offers(tab: BrowserTab) -> List<Text> { tab.texts(css(".verdict button")) }

fn frames(tab: BrowserTab) -> Text { tab.texts(css(".ribbon text"))[1] }

test "nothing is offered beside a bad timecode, so mending the In gives the whole caption" {
  (start, end) =
    each(("1:00:00:00", "01:00:08:00"), ("01:00:00;00", "01:00:08;00"), ("", "01:00:08:00"))
  tab = open_with_list("Name,Role,In,Out\nAnn Lee,Cook,{start},{end}")
  expect statuses(tab) == ["Bad timecode"] and offers(tab) == []
  if end.has(';') { return }
  tab.type("In", "01:00:00:00")
  expect statuses(tab) == ["Ready"] and frames(tab) == "This caption · 200 frames"
}

test "a screen time that can't be read isn't replaced by less than the In and Out give" {
  tab = open_with_list(
    "Name,Role,In,Out,Duration\nAnn Lee,Cook,01:00:00;00,01:00:08;00,00:00:08;00"
  )
  set_rate(tab, "29.97 fps", flips_drop_frame: true)
  expect statuses(tab) == ["No time"] and offers(tab) == []
  tab.type("On screen for", "")
  expect statuses(tab) == ["Ready"] and frames(tab) == "This caption · 240 frames"
}

test "nor is a place of over ten minutes cut short" {
  tab = open_with_list("Name,Role,In,Out\nAnn Lee,Cook,01:00:00:00,01:20:00:00")
  expect statuses(tab) == ["No time"] and offers(tab) == []
}

test "a time is still offered if the Out is no later, or isn't written" {
  rest = each("01:00:01:00,", ",", "01:00:02:10,soon")
  tab = open_with_list("Name,Role,In,Out,Duration\nAnn Lee,Cook,01:00:00:00,{rest}")
  expect offers(tab) == ["Make it 2.40 s"]
  tab.click("Make it 2.40 s")
  expect statuses(tab) == ["Ready"] and tab.attribute("Out", "placeholder") == "01:00:02:10"
}
