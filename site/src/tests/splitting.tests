import test_tabs { BrowserTab, css, open_tab }
import ../state/ruler { Ruler }
import ./helpers { EvenRuler, enter, go_to_frame, open_in_other_browser, parts }

with test_tabs, Ruler = EvenRuler {}

fn wipes(tab: BrowserTab) -> List<Text> {
  tab.click("Layer Underline")
  [31, 32, 33].map(frame => {
    go_to_frame(tab, frame)
    tab.value("Wipe")
  })
}

fn split_newsroom() -> BrowserTab {
  tab = open_tab("/")
  go_to_frame(tab, 32)
  tab.click("Split part here")
  tab
}

test "a split keeps its curve through a reload and a file, and one Undo takes it back" {
  tab = split_newsroom()
  expect parts(tab)[1..3] == ["Stretchable · 12 f", "Stretchable · 13 f"]
  expect wipes(tab) == ["41", "47", "53"]
  other = open_in_other_browser(tab)
  other.reload()
  expect parts(other).size == 5 and wipes(other) == ["41", "47", "53"]
  tab.click("Undo")
  expect parts(tab).size == 4 and tab.is_disabled("Undo")
  expect tab.count(css("[data-property=wipe] .diamond")) == 4
}

test "an ease replaces just one half's curve" {
  (arrival, wanted) = each((32, "46 47 53"), (45, "41 47 48"))
  tab = split_newsroom()
  tab.click("Layer Underline")
  go_to_frame(tab, arrival)
  expect tab.texts(css(".property option:checked")) == ["Split curve"]
  tab.type("Ease for Wipe", "Smooth")
  expect tab.texts(css(".property option:checked")) == ["Smooth"]
  expect not tab.has_text("Ease for Wipe", "Split curve")
  expect wipes(tab).join(" ") == wanted
}

test "a split or a keyframe that would change the animation is refused, with the reason" {
  tab = open_tab("/")
  tab.click("Layer Name plate")
  go_to_frame(tab, 14)
  tab.click("Keyframe for Y")
  tab.type("Ease for Y", "Overshoot")
  go_to_frame(tab, 0)
  enter(tab, "Y", "200")
  go_to_frame(tab, 5)
  tab.click("Split part here")
  expect tab.is_visible(
    "A split here would change the animation: the Y of “Name plate” would end one half where it began, and lose the swing in between. Try another frame."
  )
  expect parts(tab).size == 4
  tab.click("Layer Name plate")
  tab.click("Keyframe for Y")
  expect tab.is_visible(
    "A keyframe here would change the animation: the Y of “Name plate” would end one half where it began, and lose the swing in between. Try another frame."
  )
  expect tab.count(css("[data-property=y] .diamond")) == 2
  go_to_frame(tab, 6)
  tab.click("Split part here")
  expect parts(tab).size == 5
}
