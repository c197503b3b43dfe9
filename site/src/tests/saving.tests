// Keeping the work in the browser, and as a file.
import test_tabs { css, open_tab, wait }
import ../state/ruler { Ruler }
import ./helpers { EvenRuler, box_width, open_project, plate_layer, save_project }

with test_tabs, Ruler = EvenRuler {}

test "work outlasts a reload" {
  tab = open_tab("/")
  tab.type("Try a name", "Jo")
  tab.reload()
  expect tab.value("Try a name") == "Jo" and box_width(tab, ".stage", plate_layer) == "190"
}

test "saved work that can't be read isn't replaced without a word" {
  tab = open_tab("/")
  tab.type("Try a name", "Jo")
  expect not tab.has_text(css("body"), "can't be read")
  damaged = (tab.stored(:local, "titles") else panic("it was saved")).replace("fixed", "bouncing")
  tab.store(:local, "titles", damaged)
  if each(false, true) { tab.reload() }
  wait(1m)
  expect tab.has_text(css("body"), "The work that was saved in this browser can't be read")
  expect tab.stored(:local, "titles") == damaged
  tab.type("Try a name", "Al")
  expect tab.stored(:local, "titles.unread") == damaged
}

test "two tabs keep each other's changes, and neither can undo the other's" {
  (first, second) = (open_tab("/"), open_tab("/"))
  first.type("and a role", "Cook")
  second.type("Try a name", "Jo")
  expect box_width(first, ".stage", plate_layer) == "190" and first.value("and a role") == "Cook"
  expect first.is_disabled("Undo") and second.is_enabled("Undo")
}

test "a project goes to another browser as a file, and a damaged one is refused" {
  (tab, other) = (open_tab("/"), open_tab("/", browser: "other"))
  tab.type("Try a name", "Jo")
  text = save_project(tab)
  for (good, bad) in [
    (`"id":2`, `"id":1`),
    (`"frames":20`, `"frames":0`),
    (`"frame":18`, `"frame":1`),
  ] {
    open_project(other, text.replace(good, bad))
    expect other.is_visible("That isn't a project that this page saved.")
      and other.is_disabled("Undo")
  }

  open_project(other, text)
  expect box_width(other, ".stage", plate_layer) == "190"
}
