// Changing one part's length several times over.
import test_tabs { BrowserTab, open_tab }
import ../rules/layer { Property }
import ../state/ruler { Ruler }
import ./helpers { EvenRuler, name_layer, plate_layer, saved_template }

with test_tabs, Ruler = EvenRuler {}

fn frames_of(tab: BrowserTab, id: Int, property: Property) -> List<Int> {
  layer = saved_template(tab).layer(id) else panic("Newsroom has this layer")
  layer.track(property).keys.map(key => key.frame)
}

// When the name and the role fade in, and the plate wipes on.
fn entrances(tab: BrowserTab) -> List<List<Int>> {
  [(name_layer, Property.opacity), (2, :opacity), (plate_layer, :wipe)].map(
    ((id, property)) => frames_of(tab, id, property)[..2]
  )
}

fn enter(tab: BrowserTab, field: Str, frames: Int) {
  tab.type(field, "{frames}")
  tab.press("enter")
}

fn step(tab: BrowserTab, field: Str, distance: Int) {
  for _ in 0..distance.abs() {
    tab.press_in(field, if distance < 0 { "down" } else { "up" })
  }
}

test "stepping or typing a Length down and back keeps the moves in proportion" {
  is_typed = each(false, true)
  tab = open_tab("/")
  tab.click("Entrance, Fixed, 20 frames")
  if is_typed { enter(tab, "Length", 12) } else { step(tab, "Length", -8) }
  expect entrances(tab) == [[4, 10], [8, 12], [0, 8]]
  if is_typed { enter(tab, "Length", 20) } else { step(tab, "Length", 8) }
  expect entrances(tab) == [[6, 16], [13, 20], [0, 14]]
}

test "stepping One cycle gives what typing it does" {
  tab = open_tab("/")
  tab.click("Pulse, Repeating, 30 frames")
  step(tab, "One cycle", -10)
  expect frames_of(tab, 4, :opacity) == [45, 46, 61]
}
