import test_tabs { css, open_tab }
import ../state/ruler { Ruler }
import ./helpers { EvenRuler, download_json, offer, open_with_list, statuses }

with test_tabs, Ruler = EvenRuler {}

const example_text: Str = embed "../rules/example_list.csv"

test "captions that run over a minute are pointed out in both dialogs, and exported" {
  tab = offer("Ann Lee,Cook,4:10\nBo Yang,Vet,60\nCy Roe,Pilot,1501f")
  expect tab.texts(css(".found")) == ["Found 3 captions. 2 captions run over a minute."]
  expect tab.texts(css(".preview tr:has(.warning) td:first-child")) == ["Ann Lee", "Cy Roe"]
  expect tab.texts(css(".preview .warning")) == ["Over a minute", "Over a minute"]
  tab.click("Replace the list")
  expect statuses(tab) == ["Ready", "Ready", "Ready"]
  tab.click("Export")
  expect tab.is_visible("2 ready captions run over a minute")
  expect tab.texts(css(".long li > *")) == ["1. Ann Lee", "250.00 s", "3. Cy Roe", "60.04 s"]
  captions = download_json(tab).at("captions")
  expect [0, 1, 2].map(index => captions.item(index).at("frames").int()) == [6250, 1500, 1501]
  tab.click("3. Cy Roe")
  expect tab.value("On screen for") == "1501f"
}

test "a long caption that's flagged is only listed as left out" {
  tab = open_with_list(",Cook,90\nBo,Vet,61")
  tab.click("Export")
  expect tab.is_visible("1 ready caption runs over a minute")
  expect tab.texts(css(".long button")) == ["2. Bo"] and tab.count(css(".left-out li")) == 1
}

test "neither dialog has that warning for the example" {
  tab = open_tab("/")
  tab.click("Export")
  expect tab.is_visible("Keyframes for 36 captions") and not tab.has_text(css("dialog"), "minute")
  tab.click("Close")
  tab.click("Paste list")
  tab.paste("List", example_text)
  expect tab.texts(css(".found")) == ["Found 40 captions."]
  expect not tab.has_text(css("dialog"), "minute")
}
