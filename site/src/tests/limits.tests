import test_tabs { BrowserTab, css, open_tab, wait }
import ../rules/zip { unzip }
import ../state/painter { Painter }
import ../state/ruler { Ruler }
import ./helpers {
  EvenRuler, FakePainter, box_width, choose_preset, download_json, enter, go_to, go_to_frame,
  open_in_other_browser, open_with_list, parts, select_part, set_rate, statuses, underline_layer,
  verdict,
}

with test_tabs, Ruler = EvenRuler {}, Painter = FakePainter {}

// Ends on Newsroom's Underline, with its limit set.
fn open_limited(limit: Str, list: Str = "Ann Lee,Cook,10") -> BrowserTab {
  tab = open_with_list(list)
  select_part(tab, 1)
  enter(tab, "Longest", limit)
  tab
}

// The frames that Check gives for each part.
fn frames(tab: BrowserTab) -> Text {
  go_to(tab, "Check")
  tab.texts(css(".fates b")).map(text => Text(text.cut(' ').0)).join(" ")
}

fn fates(tab: BrowserTab) -> List<Text> { tab.texts(css(".fates small")) }

test "a limit holds a part back, until it's undone or emptied" {
  tab = open_with_list("Ann Lee,Cook,10")
  expect frames(tab) == "20 97 118 15"
  select_part(tab, 1)
  expect tab.value("Longest") == ""
  enter(tab, "Longest", "40")
  expect frames(tab) == "20 40 175 15" and statuses(tab) == ["Ready"]
  expect fates(tab)[1..3] == ["At its longest", "5 cycles, then 25 held"]
  select_part(tab, 1)
  if each(true, false) { tab.click("Undo") } else { enter(tab, "Longest", "") }
  expect tab.value("Longest") == "" and frames(tab) == "20 97 118 15"
}

test "only a caption that would pass the limit is changed" {
  (time, before, after, fate) = each(
    ("100f", "20 29 36 15", "20 29 36 15", "Stretched to 116%"),
    ("125f", "20 40 50 15", "20 40 50 15", "At its longest"),
    ("126f", "20 41 50 15", "20 40 51 15", "At its longest"),
    ("60f", "20 25 0 15", "20 25 0 15", "At its shortest"),
  )
  tab = open_limited("40", list: "Ann Lee,Cook,{time}")
  expect frames(tab) == after and fates(tab)[1] == fate and statuses(tab) == ["Ready"]
  tab.click("Undo")
  expect frames(tab) == before
}

test "a limit outlasts a reload, another kind of part and a new frame rate" {
  tab = open_limited("40")
  tab.reload()
  select_part(tab, 1)
  expect tab.value("Longest") == "40"
  (kind, wanted) = each(("Fixed", "20 25 190 15"), ("Repeating", "20 97 118 15"))
  tab.click(kind)
  expect not tab.is_visible("Longest") and frames(tab) == wanted
  select_part(tab, 1)
  tab.click("Stretchable")
  expect tab.is_visible("Longest") and tab.value("Longest") == "40"
  set_rate(tab, "50 fps")
  expect frames(tab) == "20 40 425 15"
  select_part(tab, 1)
  expect tab.value("Longest") == "40"
}

test "a limit is any whole number of frames, and other entries leave it as it was" {
  tab = open_limited("40")
  enter(tab, "Longest", each("-5", "30.5", "1e40"))
  expect frames(tab) == "20 40 175 15"
  select_part(tab, 1)
  enter(tab, "Longest", "1000000")
  expect tab.value("Longest") == "1000000" and frames(tab) == "20 97 118 15"
}

test "a moving part isn't sped up to a limit under its Length, and the panel says so" {
  tab = open_limited("25")
  expect tab.count(css(".alert")) == 0
  (field, text, length, wanted) =
    each(("Longest", "24", 25, "20 25 190 15"), ("Length", "60", 60, "20 60 155 15"))
  enter(tab, field, text)
  expect tab.texts(css(".alert")) == [
    "A move is never sped up, so this limit counts as {length} frames. To go quicker, lower the Length.",
  ]
  expect frames(tab) == wanted and fates(tab)[1] == "At its longest"
}

test "a caption that's too long for the limits is flagged, and isn't exported" {
  tab = open_with_list("Ann Lee,Cook,10\nBo Yang,Vet,80f")
  choose_preset(tab, "Documentary")
  select_part(tab, 1)
  enter(tab, "Longest", "40")
  expect frames(tab) == "24 40 16" and statuses(tab) == ["Can't stretch", "Ready"]
  expect verdict(tab) == [
    "Can't stretch. It has 250 frames, but its parts' limits allow only 80. Shorten it, or raise a part's Longest.",
  ]
  tab.click("Export")
  expect tab.texts(css(".left-out button")) == ["1. Ann Lee"]
}

test "a split divides the limit between the halves" {
  tab = open_limited("40")
  go_to_frame(tab, 31)
  tab.click("Split part here")
  expect parts(tab)[1..3] == ["Stretchable · 11 f", "Stretchable · 14 f"]
  expect tab.value("Longest") == "23"
  select_part(tab, 1)
  expect tab.value("Longest") == "17" and frames(tab) == "20 17 23 175 15"
}

const placed_list = "Name,Role,In,Out\nAnn Lee,Cook,10:00:00:00,10:00:10:00"

test "the keyframes and the pictures keep to the limit, and fill the In to the Out" {
  tab = open_limited("40", list: placed_list)
  tab.click("Export")
  caption = download_json(tab).at("captions").item(0)
  wipe = caption.at("layers").item(4).at("keyframes").at("wipe")
  expect caption.at("frames").int() == 250
  expect [1, 2].map(at => (wipe.item(at).at("frame").int(), wipe.item(at).at("value").float()))
    == [(20, 0.0), (60, 100.0)]

  tab.click("Download pictures")
  wait(5s)
  pictures = unzip(tab.downloads()[1].body).filter(((path, _)) => path.ends_with(".png"))
  expect pictures.size == 250

  // The fake painter lists the layers' poses, in each of which the third number is the wipe.
  wipes = [20, 40, 60].map(frame => {
    poses = pictures[frame].1.utf8_lossy().cut_text(": ").1 else panic("it's described")
    Text(poses.words().list()[4].split(',').list()[2])
  })

  expect wipes == ["0.000", "50.000", "100.000"]
}

test "the Wall plays what Check shows" {
  tab = open_limited("40")
  tab.set_reduced_motion(true)
  (screen, picture) = each(("Check", ".result"), ("Wall", ".tile"))
  go_to(tab, screen)
  widths = [40, 60].map(frame => {
    tab.type("Playhead", "{frame}")
    box_width(tab, picture, underline_layer) else ""
  })

  expect widths == ["{(7 * 34 + 122) / 2}", "{7 * 34 + 122}"]
}

// This is in the form that was saved before there were limits.
const older_project = `
  {"template":{"parts":[
  {"name":"In","kind":"fixed","frames":10},{"name":"A","kind":"stretch","frames":10},
  {"name":"B","kind":"stretch","frames":20},{"name":"C","kind":"stretch","frames":30},
  {"name":"Out","kind":"fixed","frames":10}],
  "layers":[],"sample":{"name":"Jo","role":""},"origin_x":160,"origin_y":840},
  "entries":[{"name":"Ann Lee","role":"Cook","time":"170f"}]}
  `

test "an older project has no limits, and those that it's given go in its file" {
  tab = open_tab("/")
  tab.store(:local, "titles", older_project)
  tab.reload()
  expect frames(tab) == "10 25 50 75 10"
  select_part(tab, 1)
  enter(tab, "Longest", "15")
  expect frames(tab) == "10 15 54 81 10"
  select_part(tab, 2)
  expect tab.value("Longest") == ""
  enter(tab, "Longest", "50")
  expect frames(open_in_other_browser(tab)) == "10 15 50 85 10"
}

test "a template whose only part is limited to no frames can still be looked at" {
  set_time_limit(120s)
  tab = open_with_list("Ann Lee,Cook,10")
  choose_preset(tab, "Not animated yet")
  for index in [2, 0] {
    select_part(tab, index)
    tab.click("Delete part")
  }

  enter(tab, "Longest", "0")
  expect frames(tab) == "0" and fates(tab) == ["At its longest"]
  expect statuses(tab) == ["Can't stretch"]
  expect tab.attribute(css(".spans i"), "style") == "width: 0%;"
  go_to(tab, "Wall")
  wait(1s)
  expect tab.texts(css(".tile small")) == ["1. Ann Lee"]
}
