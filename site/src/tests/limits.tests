import test_tabs { BrowserTab, css }
import ../state/ruler { Ruler }
import ./helpers { EvenRuler, go_to, open_with_list, parts, set_rate, statuses, verdict }

with test_tabs, Ruler = EvenRuler {}

// Opens a part's settings, counting from 1.
fn select_part(tab: BrowserTab, number: Int) {
  go_to(tab, "Design")
  tab.click(css(".part:nth-of-type({number})"))
}

fn enter(tab: BrowserTab, field: Str, text: Str) {
  tab.type(field, text)
  tab.press("enter")
}

// Ends on Newsroom's Underline, with its limit set.
fn open_limited(limit: Str, list: Str = "Ann Lee,Cook,10") -> BrowserTab {
  tab = open_with_list(list)
  select_part(tab, 2)
  enter(tab, "Longest", limit)
  tab
}

// The frames that Check gives for each part.
fn frames(tab: BrowserTab) -> Text {
  go_to(tab, "Check")
  tab.texts(css(".fates b")).map(text => Text(text.cut(' ').0)).join(" ")
}

fn fates(tab: BrowserTab) -> List<Text> { tab.texts(css(".fates small")) }

test "a limit holds a part back, until it's undone or emptied" {
  tab = open_with_list("Ann Lee,Cook,10")
  expect frames(tab) == "20 97 118 15"
  select_part(tab, 2)
  expect tab.value("Longest") == ""
  enter(tab, "Longest", "40")
  expect frames(tab) == "20 40 175 15" and statuses(tab) == ["Ready"]
  expect fates(tab)[1..3] == ["At its longest", "5 cycles, then 25 held"]
  select_part(tab, 2)
  if each(true, false) { tab.click("Undo") } else { enter(tab, "Longest", "") }
  expect tab.value("Longest") == "" and frames(tab) == "20 97 118 15"
}

test "only a caption that would pass the limit is changed" {
  (time, before, after, fate) = each(
    ("100f", "20 29 36 15", "20 29 36 15", "Stretched to 116%"),
    ("125f", "20 40 50 15", "20 40 50 15", "At its longest"),
    ("126f", "20 41 50 15", "20 40 51 15", "At its longest"),
    ("60f", "20 25 0 15", "20 25 0 15", "At its shortest"),
  )
  tab = open_limited("40", list: "Ann Lee,Cook,{time}")
  expect frames(tab) == after and fates(tab)[1] == fate and statuses(tab) == ["Ready"]
  tab.click("Undo")
  expect frames(tab) == before
}

test "a limit outlasts a reload, another kind of part and a new frame rate" {
  tab = open_limited("40")
  tab.reload()
  select_part(tab, 2)
  expect tab.value("Longest") == "40"
  (kind, wanted) = each(("Fixed", "20 25 190 15"), ("Repeating", "20 97 118 15"))
  tab.click(kind)
  expect not tab.is_visible("Longest") and frames(tab) == wanted
  select_part(tab, 2)
  tab.click("Stretchable")
  expect tab.is_visible("Longest") and tab.value("Longest") == "40"
  set_rate(tab, "50 fps")
  expect frames(tab) == "20 40 425 15"
  select_part(tab, 2)
  expect tab.value("Longest") == "40"
}

test "a limit is any whole number of frames, and other entries leave it as it was" {
  tab = open_limited("40")
  enter(tab, "Longest", each("-5", "30.5", "1e40"))
  expect frames(tab) == "20 40 175 15"
  select_part(tab, 2)
  enter(tab, "Longest", "1000000")
  expect tab.value("Longest") == "1000000" and frames(tab) == "20 97 118 15"
}

test "a moving part isn't sped up to a limit under its Length, and the panel says so" {
  tab = open_limited("25")
  expect tab.count(css(".alert")) == 0
  (field, text, length, wanted) =
    each(("Longest", "24", 25, "20 25 190 15"), ("Length", "60", 60, "20 60 155 15"))
  enter(tab, field, text)
  expect tab.texts(css(".alert")) == [
    "A move is never sped up, so this limit counts as {length} frames. To go quicker, lower the Length.",
  ]
  expect frames(tab) == wanted and fates(tab)[1] == "At its longest"
}

test "a caption that's too long for the limits is flagged, and isn't exported" {
  tab = open_with_list("Ann Lee,Cook,10\nBo Yang,Vet,80f")
  tab.click("Presets")
  tab.click("Documentary")
  select_part(tab, 2)
  enter(tab, "Longest", "40")
  expect frames(tab) == "24 40 16" and statuses(tab) == ["Can't stretch", "Ready"]
  expect verdict(tab) == [
    "Can't stretch. It has 250 frames, but its parts' limits allow only 80. Shorten it, or raise a part's Longest.",
  ]
  tab.click("Export")
  expect tab.texts(css(".left-out button")) == ["1. Ann Lee"]
}

test "a split divides the limit between the halves" {
  tab = open_limited("40")
  for _ in 31..54 { tab.click("Previous frame") }
  tab.click("Split part here")
  expect parts(tab)[1..3] == ["Stretchable · 11 f", "Stretchable · 14 f"]
  expect tab.value("Longest") == "23"
  select_part(tab, 2)
  expect tab.value("Longest") == "17" and frames(tab) == "20 17 23 175 15"
}
