// What's in the ZIPs. test/pictures.mjs looks at real pictures.
import test_tabs { BrowserTab, TestFile, css, open_tab, wait }
import ../rules/presets { newsroom }
import ../rules/rig { Rig }
import ../rules/samples { caption_of }
import ../rules/zip { unzip }
import ../state/painter { Painter }
import ../state/ruler { Ruler }
import ./helpers {
  EvenRuler, FakePainter, bad_timecodes, bo_and_ann, choose_preset, described, go_to, open_check,
  open_with_list,
}

with test_tabs, Ruler = EvenRuler {}, Painter = FakePainter {}

const one_caption = "Download this caption's pictures"

fn start_all(tab: BrowserTab) {
  tab.click("Export")
  tab.click("Download pictures")
}

fn files_in(zip: TestFile) -> List<(Text, Text)> {
  unzip(zip.body).map(((path, contents)) => (path, contents.utf8_lossy()))
}

// The files that a Newsroom caption should have.
fn pictures_of(folder: Str, name: Str, frames: Int) -> List<(Text, Text)> {
  (rig, caption) = (Rig(newsroom()), caption_of(newsroom(), name, frames))
  List.filled_by(
    frames,
    frame => (
      "{folder}/{folder}_{"{frame}".pad_start(5, fill: '0')}.png",
      described(rig.template, caption.footprints, rig.scene(caption.schedule.spans, frame)),
    ),
  )
}

fn folders_in(zip: TestFile) -> List<Text> {
  var folders = List<Text>()
  for (path, _) in unzip(zip.body) {
    if folders.last() != path.cut('/').0 { folders.push(path.cut('/').0) }
  }

  folders
}

test "each frame has its picture, of the project as it was at the press" {
  set_time_limit(120s)
  tab = open_with_list(bo_and_ann)
  start_all(tab)
  tab.click("Close")
  tab.type("Name", "Someone else")
  tab.click("Caption 2: Ann Lee")
  tab.click("Remove caption")
  choose_preset(tab, "Documentary")
  expect tab.downloads().is_empty() and tab.is_disabled(one_caption)
  wait(5s)
  expect tab.downloads().map(it => it.name) == ["captions.zip"]
  files = files_in(tab.downloads()[0])
  expect files[1..]
    == pictures_of("001_Bo_Yang", "Bo Yang", 112) + pictures_of("002_Ann_Lee", "Ann Lee", 125)
  expect files[0].0 == "captions.edl"
  expect files[0].1.contains("10:01:10:00 10:01:15:00\n* FROM CLIP NAME: 002_Ann_Lee\n")
  expect tab.is_visible("Made 237 pictures.") and tab.count(css("progress")) == 0
}

test "a flagged caption gets none, and the dialog counts those without a place" {
  tab = open_with_list(bad_timecodes)
  start_all(tab)
  expect tab.texts(css(".unplaced")) == ["1 ready caption has no place in the edit."]
  wait(5s)
  expect folders_in(tab.downloads()[0]) == ["captions.edl", "001_Ann_Lee", "007_Gus_Orr"]
}

test "Check offers one caption, if it's ready" {
  tab = open_check()
  tab.click("Caption 4: Priya Raghunathan")
  expect tab.is_disabled(one_caption)
  tab.click("Caption 5: Tomás Ó Briain")
  tab.click(one_caption)
  wait(5s)
  expect tab.downloads().map(it => it.name) == ["005_Tomás_Ó_Briain.zip"]
  expect files_in(tab.downloads()[0]) == pictures_of("005_Tomás_Ó_Briain", "Tomás Ó Briain", 150)
}

test "a placed one has its own edit list" {
  tab = open_with_list(bo_and_ann)
  tab.click(one_caption)
  wait(5s)
  expect files_in(tab.downloads()[0])[0].1.lines()[3..] == [
    "001  AX       V     C        00:00:00:00 00:00:04:12 10:01:15:00 10:01:19:12",
    "* FROM CLIP NAME: 001_Bo_Yang",
  ]
}

test "canceling downloads nothing, and a new job starts afresh" {
  tab = open_with_list(bo_and_ann)
  start_all(tab)
  if each(false, true) { tab.click("Close") }
  wait(15ms)
  expect tab.texts(css(".making span")) == ["Picture 20 of 237"]
  tab.click("Cancel download")
  wait(5s)
  expect tab.downloads().is_empty() and tab.count(css("progress")) == 0
  tab.press("escape")
  start_all(tab)
  expect tab.texts(css(".making span")) == ["Picture 10 of 237"]
    and tab.is_disabled("Download pictures")
  wait(5s)
  expect tab.downloads().map(it => unzip(it.body).size) == [238]
}

test "a job that's too large is refused before it starts" {
  tab = open_with_list("Ann Lee,Cook,20001f\nBo Yang,Vet,5")
  go_to(tab, "Design")
  tab.click("Template")
  tab.type("Frame rate", "50 fps")
  tab.click("Export")
  expect tab.texts(css("dialog .alert.danger"))
    == ["That's 20,251 pictures, and one download can have 20,000. Use fewer or shorter captions."]
  expect tab.is_disabled("Download pictures") and tab.is_enabled("Download JSON")
  tab.click("Close")
  go_to(tab, "Check")
  tab.click(one_caption)
  expect tab.has_text(css(".toast"), "That's 20,001 pictures") and tab.count(css("progress")) == 0
}

test "a picture that can't be made stops the job, and no ZIP lacks it" {
  tab = open_with_list("Ann Lee,Cook,3\nVoid,Vet,3")
  start_all(tab)
  wait(5s)
  expect tab.has_text(css(".toast"), "captions.zip couldn't be made")
  expect tab.downloads().is_empty() and tab.is_enabled("Download pictures")
}

test "the dialog counts the example's pictures" {
  tab = open_tab("/")
  tab.click("Export")
  expect tab.has_text(css("dialog"), "makes 4,780 pictures")
    and not tab.has_text(css("dialog"), "edit list")
  expect tab.texts(css(".unplaced")) == ["36 ready captions have no place in the edit."]
}

test "a long list comes as several ZIPs, each with the whole edit list, until it's canceled" {
  set_time_limit(240s)
  tab = open_with_list(
    "Name,In,Duration\nAnn,01:00:00:00,100f\nBo,02:00:00:00,4901f\nCy,03:00:00:00,100f"
  )
  start_all(tab)
  wait(120ms)
  tab.click("Cancel download")
  wait(60s)
  expect tab.downloads().map(it => it.name) == ["captions_1_of_3.zip"]
  expect folders_in(tab.downloads()[0]) == ["captions.edl", "001_Ann"]
  expect files_in(tab.downloads()[0])[0].1.lines().count(it => it.starts_with("* FROM")) == 3
}
