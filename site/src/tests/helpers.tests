// What the page tests share.
import csv
import json
import test_tabs { BrowserTab, TestFile, css, open_blank_tab, open_tab }
import ../rules/geometry { Footprint }
import ../rules/layer { Property }
import ../rules/rig { Pose }
import ../rules/template { Template }
import ../state/painter { Painter }
import ../state/ruler { Ruler }

// Every character is half as wide as the font is high, so widths can be worked out by hand.
pub data EvenRuler {}

pub EvenRuler is Ruler {
  fn width(self, _font: Str, text: Str) -> F64 { F64(text.char_count()) * 500.0 }
}

// This gives a description in place of a picture. It can't paint "Void".
pub data FakePainter {}

pub FakePainter is Painter {
  fn paint(self, template: Template, footprints: [Footprint], scene: [Pose]) -> List<u8>? {
    if footprints[0].text == "Void" {
      none
    } else {
      described(template, footprints, scene).into_bytes()
    }
  }
}

pub fn described(template: Template, footprints: [Footprint], scene: [Pose]) -> Text {
  poses = scene.map(
    it => [it.x, it.y, it.wipe, it.scale, it.rotation, it.opacity]
      .map(value => value.to_fixed(3))
      .join(",")
  )
  "{footprints[0].text} in {template.font}: {poses.join(" ")}"
}

// The ids of the first template's layers.
pub const name_layer = 1
pub const role_layer = 2
pub const dot_layer = 3
pub const ripple_layer = 4
pub const underline_layer = 5
pub const plate_layer = 6

// The width of a box, in the picture that's in `within`.
pub fn box_width(tab: BrowserTab, within: Str, id: Int) -> Text? {
  tab.attribute(css("{within} [data-layer='{id}'] rect"), "width")
}

pub fn drawn(tab: BrowserTab, within: Str, id: Int, attribute: Str) -> Text? {
  tab.attribute(css("{within} [data-layer='{id}']"), attribute)
}

data Saved { template: Template }
Saved is json.Json

pub fn saved_template(tab: BrowserTab) -> Template {
  json.decode<Saved>(tab.stored(:local, "titles") else panic("a change was saved")).template
}

// The frame and the value of each keyframe that's saved for a property.
pub fn saved_keys(tab: BrowserTab, id: Int, property: Property) -> List<(Int, Int)> {
  layer = saved_template(tab).layer(id) else panic("the template has this layer")
  layer.track(property).keys.map(key => (key.frame, Int(key.value)))
}

pub fn enter(tab: BrowserTab, field: Str, text: Str) {
  tab.type(field, text)
  tab.press("enter")
}

pub fn clock(tab: BrowserTab) -> Text { tab.texts(css(".clock b"))[0] }

pub fn go_to_frame(tab: BrowserTab, frame: Int) {
  now = clock(tab).cut(' ').1?.to_int() else panic("the clock gives a frame")
  for _ in now..frame { tab.click("Next frame") }
  for _ in frame..now { tab.click("Previous frame") }
}

// Moves the pointer over a frame of the timeline. Its scale goes by the template's `length` when
// the drag began, which is Newsroom's unless that's been changed.
pub fn point_at_frame(tab: BrowserTab, frame: Int, length: Int = 90) {
  width = tab.bounding_box(css(".ruler")).width
  tab.point_at(css(".ruler"), width * F64(frame) / (F64(length) * 1.06), 10.0)
}

// Leaves the pointer down.
pub fn drag_to_frame(tab: BrowserTab, target: Str, frame: Int, length: Int = 90) {
  tab.hover(target)
  tab.pointer_down()
  point_at_frame(tab, frame, length: length)
}

// Parts count from 0, here and below.
pub fn part_end(index: Int) -> Text { css("[data-part='{index}']") }

pub fn select_part(tab: BrowserTab, index: Int) {
  go_to(tab, "Design")
  tab.click(css(".part:nth-of-type({index + 1})"))
}

// Each part's kind and length. These come from its label, since a narrow part hides its words.
pub fn parts(tab: BrowserTab) -> List<Text> {
  List.filled_by(tab.count(css(".part")), index => {
    label = tab.name_of(css(".part:nth-of-type({index + 1})"))
    (label.cut_text(", ").1 else "").replace(", ", " · ").replace(" frames", " f")
  })
}

pub fn layers(tab: BrowserTab) -> List<Text> { tab.texts(css(".layer .name")) }

pub fn go_to(tab: BrowserTab, screen: Str) {
  tab.click(css("header [role=tab] span", text: screen))
}

pub fn open_check() -> BrowserTab {
  tab = open_tab("/")
  go_to(tab, "Check")
  tab
}

pub fn open_on_touch_screen() -> BrowserTab {
  tab = open_blank_tab()
  tab.add_touch_screen()
  tab.visit("/")
  tab
}

pub fn choose_preset(tab: BrowserTab, preset: Str) {
  tab.click("Presets")
  tab.click(preset)
}

pub fn names(tab: BrowserTab) -> List<Text> { tab.texts(css(".who b")) }
pub fn roles(tab: BrowserTab) -> List<Text> { tab.texts(css(".who small:last-child")) }
pub fn statuses(tab: BrowserTab) -> List<Text> { tab.texts(css("td .flags")) }
pub fn counts(tab: BrowserTab) -> List<Text> { tab.texts(css(".segmented button")) }
pub fn verdict(tab: BrowserTab) -> List<Text> { tab.texts(css(".verdict p")) }

// Opens the page, and pastes a list without accepting it.
pub fn offer(list: Str) -> BrowserTab {
  tab = open_tab("/")
  tab.click("Paste list")
  tab.paste("List", list)
  tab
}

pub fn open_with_list(list: Str) -> BrowserTab {
  tab = offer(list)
  tab.click("Replace the list")
  tab
}

// Ends on the Check screen.
pub fn set_rate(tab: BrowserTab, rate: Str, flips_drop_frame: Bool = false) {
  go_to(tab, "Design")
  tab.click("Template")
  tab.type("Frame rate", rate)
  if flips_drop_frame { tab.click("Drop-frame") }
  go_to(tab, "Check")
}

// Presses a button that downloads a file, and returns that.
pub fn download(tab: BrowserTab, button: Str) -> TestFile {
  earlier = tab.downloads().size
  tab.click(button)
  tab.downloads()[earlier]
}

// These two need the Export dialog to be open.
pub fn download_json(tab: BrowserTab) -> json.Doc {
  json.parse(download(tab, "Download JSON").text())
}

pub fn download_csv(tab: BrowserTab) -> List<List<Text>> {
  csv.rows(download(tab, "Download CSV").text(), ',')
}

pub fn save_project(tab: BrowserTab) -> Text { download(tab, "Save the project as a file").text() }

pub fn open_project(tab: BrowserTab, text: Str) {
  tab.add_file("project.json", "application/json", text.bytes)
  tab.type(css("input[type=file]"), "project.json")
}

// Takes the project there as a file.
pub fn open_in_other_browser(tab: BrowserTab) -> BrowserTab {
  other = open_tab("/", browser: "other")
  open_project(other, save_project(tab))
  other
}

// Only the first and the last are ready, and only the first has a place.
pub const bad_timecodes = """
  Name,Role,In,Out,Duration
  Ann Lee,Cook,00:00:10:00,00:00:15:00,5
  Bo Yang,Vet,00:00:12:00,00:00:17:00,4
  Cy Roe,Pilot,00:00:30:25,,4
  Di Fox,Nurse,,00:00:45:00,4
  Ed Poe,Chef,00:00:50:00,00:00:50:00,
  Flo Ng,Diver,23:59:56:00,,4
  Gus Orr,Mate,,,4
  """

// Bo comes on just as Ann goes off.
pub const bo_and_ann = """
  Name,Role,In,Out
  Bo Yang,Vet,10:01:15:00,10:01:19:12
  Ann Lee,Cook,10:01:10:00,10:01:15:00
  """
