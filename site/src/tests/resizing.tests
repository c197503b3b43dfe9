// Changing one part's length several times over.
import random
import test_tabs { BrowserTab, css, open_tab }
import ../rules/layer { Property }
import ../rules/presets { Preset }
import ../rules/template { Template }
import ../state/ruler { Ruler }
import ./helpers {
  EvenRuler, drag_to_frame, enter, go_to, name_layer, part_end, parts, plate_layer, point_at_frame,
  ripple_layer, role_layer, saved_keys, saved_template, select_part,
}

with test_tabs, Ruler = EvenRuler {}

fn frames_of(tab: BrowserTab, id: Int, property: Property) -> List<Int> {
  saved_keys(tab, id, property).map(((frame, _)) => frame)
}

// When the name and the role fade in, and the plate wipes on.
fn entrances(tab: BrowserTab) -> List<List<Int>> {
  [(name_layer, Property.opacity), (role_layer, :opacity), (plate_layer, :wipe)].map(
    ((id, property)) => frames_of(tab, id, property)[..2]
  )
}

fn step(tab: BrowserTab, field: Str, distance: Int) {
  for _ in 0..distance.abs() {
    tab.press_in(field, if distance < 0 { "down" } else { "up" })
  }
}

test "stepping or typing a Length down and back keeps the moves in proportion" {
  is_typed = each(false, true)
  tab = open_tab("/")
  tab.click("Entrance, Fixed, 20 frames")
  if is_typed { enter(tab, "Length", "12") } else { step(tab, "Length", -8) }
  expect entrances(tab) == [[4, 10], [8, 12], [0, 8]]
  if is_typed { enter(tab, "Length", "20") } else { step(tab, "Length", 8) }
  expect entrances(tab) == [[6, 16], [13, 20], [0, 14]]
}

test "stepping One cycle gives what typing it does" {
  tab = open_tab("/")
  tab.click("Pulse, Repeating, 30 frames")
  step(tab, "One cycle", -10)
  expect frames_of(tab, ripple_layer, :opacity) == [45, 46, 61]
}

test "a run of changes outlasts an edit to the list, but not a reload" {
  set_time_limit(120s)
  (is_reloaded, fade) = each((false, [6, 16]), (true, [7, 17]))
  tab = open_tab("/")
  select_part(tab, 0)
  enter(tab, "Length", "12")
  if is_reloaded {
    tab.reload()
  } else {
    go_to(tab, "Check")
    tab.type("Name", "Jo")
  }

  select_part(tab, 0)
  enter(tab, "Length", "20")
  expect entrances(tab)[0] == fade
  tab.click("Undo")
  expect entrances(tab)[0] == [4, 10]
}

test "a drag of another part's end ends a run for good, unless it comes to nothing" {
  set_time_limit(120s)
  (ending, fade) = each(("undone", [7, 17]), ("canceled", [6, 16]), ("brought back", [6, 16]))
  tab = open_tab("/")
  select_part(tab, 0)
  enter(tab, "Length", "12")
  drag_to_frame(tab, part_end(1), 45, length: 82)
  if ending == "canceled" { tab.press("escape") }
  if ending == "brought back" { point_at_frame(tab, 37, length: 82) }
  tab.pointer_up()
  if ending == "undone" { tab.click("Undo") }
  select_part(tab, 0)
  enter(tab, "Length", "20")
  expect entrances(tab)[0] == fade and parts(tab)[1] == "Stretchable · 25 f"
}

// Drags a part's end, and leaves the pointer down.
fn pull(tab: BrowserTab, template: Template, index: Int, frames: Int) {
  drag_to_frame(tab, part_end(index), template.start_of(index) + frames, length: template.frames())
}

type Way = stepping | typing | dragging

// What may come between two changes of length. Only the last two are edits.
type Pause = nothing | looking_away | undo_and_redo | canceled_drag | renaming | another_length

test "any run of changes to a length gives what one change to the last length does" {
  set_time_limit(240s)
  index = each(0..4)
  (field, other) = (if index == 2 { "One cycle" } else { "Length" }, (index + 1) % 4)
  var rng = random.new(index), start = Preset.newsroom.template(), now = Preset.newsroom.template()
  var pauses = Pause.all[..] + [Pause.nothing]
  rng.shuffle(edit pauses)
  tab = open_tab("/")
  for turn, pause in pauses + [Pause.nothing] {
    select_part(tab, index)
    before = now.parts[index].frames
    frames = before + (1 + rng.below(4)) * if turn < 4 { -1 } else { 1 }
    match Way.all[(turn + index) % 3] {
      :stepping => step(tab, field, frames - before)
      :typing => enter(tab, field, "{frames}")
      :dragging => {
        pull(tab, now, index, frames)
        tab.pointer_up()
      }
    }

    now = copy start
    now.resize_part(index, frames)
    expect saved_template(tab) == now
    match pause {
      :nothing => {}
      :looking_away => for screen in ["Check", "Design"] { go_to(tab, screen) }
      :undo_and_redo => for button in ["Undo", "Redo"] { tab.click(button) }
      :canceled_drag => {
        pull(tab, now, other, 9)
        tab.press("escape")
        tab.pointer_up()
      }
      :renaming => tab.type("Part's name", "Renamed")
      :another_length => {
        pull(tab, now, other, 9)
        tab.pointer_up()
      }
    }

    now = saved_template(tab)
    if pause is :renaming | :another_length { start = copy now }
  }
}
