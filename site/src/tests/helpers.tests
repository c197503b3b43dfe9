// What the page tests share.
import json
import test_tabs { BrowserTab, css, open_tab }
import ../rules/geometry { Place }
import ../rules/rig { Pose }
import ../rules/template { Template }
import ../state/painter { Painter }
import ../state/ruler { Ruler }

// Every character is half as wide as the font is high, so widths can be worked out by hand.
pub data EvenRuler {}

pub EvenRuler is Ruler {
  fn width(self, _font: Str, text: Str) -> F64 { F64(text.char_count()) * 500.0 }
}

// This gives a description in place of a picture. It can't paint "Void".
pub data FakePainter {}

pub FakePainter is Painter {
  fn paint(self, template: Template, places: [Place], scene: [Pose]) -> List<u8>? {
    if places[0].text == "Void" { none } else { described(template, places, scene).into_bytes() }
  }
}

pub fn described(template: Template, places: [Place], scene: [Pose]) -> Text {
  poses = scene.map(
    it => [it.x, it.y, it.wipe, it.scale, it.rotation, it.opacity]
      .map(value => value.to_fixed(3))
      .join(",")
  )
  "{places[0].text} in {template.font}: {poses.join(" ")}"
}

// The ids of the first template's layers.
pub const name_layer = 1
pub const dot_layer = 3
pub const plate_layer = 6

// The width of a box, in the picture that's in `within`.
pub fn box_width(tab: BrowserTab, within: Str, id: Int) -> Text? {
  tab.attribute(css("{within} [data-layer='{id}'] rect"), "width")
}

pub fn drawn(tab: BrowserTab, within: Str, id: Int, attribute: Str) -> Text? {
  tab.attribute(css("{within} [data-layer='{id}']"), attribute)
}

data Saved { template: Template }
Saved is json.Json

pub fn saved_template(tab: BrowserTab) -> Template {
  json.decode<Saved>(tab.stored(:local, "titles") else panic("a change was saved")).template
}

pub fn clock(tab: BrowserTab) -> Text { tab.texts(css(".clock b"))[0] }

pub fn go_to_frame(tab: BrowserTab, frame: Int) {
  now = clock(tab).cut(' ').1?.to_int() else panic("the clock gives a frame")
  for _ in now..frame { tab.click("Next frame") }
  for _ in frame..now { tab.click("Previous frame") }
}

// Each part's kind and length. These come from its label, since a narrow part hides its words.
pub fn parts(tab: BrowserTab) -> List<Text> {
  List.filled_by(tab.count(css(".part")), index => {
    label = tab.name_of(css(".part:nth-of-type({index + 1})"))
    (label.cut_text(", ").1 else "").replace(", ", " · ").replace(" frames", " f")
  })
}

pub fn layers(tab: BrowserTab) -> List<Text> { tab.texts(css(".layer .name")) }

pub fn go_to(tab: BrowserTab, screen: Str) {
  tab.click(css("header [role=tab] span", text: screen))
}

pub fn open_check() -> BrowserTab {
  tab = open_tab("/")
  go_to(tab, "Check")
  tab
}

pub fn names(tab: BrowserTab) -> List<Text> { tab.texts(css(".who b")) }
pub fn statuses(tab: BrowserTab) -> List<Text> { tab.texts(css("td .flags")) }
pub fn counts(tab: BrowserTab) -> List<Text> { tab.texts(css(".segmented button")) }
pub fn verdict(tab: BrowserTab) -> List<Text> { tab.texts(css(".verdict p")) }

// Opens the page, and pastes a list without accepting it.
pub fn offer(list: Str) -> BrowserTab {
  tab = open_tab("/")
  tab.click("Paste list")
  tab.paste("List", list)
  tab
}

pub fn open_with_list(list: Str) -> BrowserTab {
  tab = offer(list)
  tab.click("Replace the list")
  tab
}

// Ends on the Check screen.
pub fn set_rate(tab: BrowserTab, rate: Str, flips_drop_frame: Bool = false) {
  go_to(tab, "Design")
  tab.click("Template")
  tab.type("Frame rate", rate)
  if flips_drop_frame { tab.click("Drop-frame") }
  go_to(tab, "Check")
}

// Only the first and the last are ready, and only the first has a place.
pub const bad_timecodes = """
  Name,Role,In,Out,Duration
  Ann Lee,Cook,00:00:10:00,00:00:15:00,5
  Bo Yang,Vet,00:00:12:00,00:00:17:00,4
  Cy Roe,Pilot,00:00:30:25,,4
  Di Fox,Nurse,,00:00:45:00,4
  Ed Poe,Chef,00:00:50:00,00:00:50:00,
  Flo Ng,Diver,23:59:56:00,,4
  Gus Orr,Mate,,,4
  """

// Bo comes on just as Ann goes off.
pub const bo_and_ann = """
  Name,Role,In,Out
  Bo Yang,Vet,10:01:15:00,10:01:19:12
  Ann Lee,Cook,10:01:10:00,10:01:15:00
  """
