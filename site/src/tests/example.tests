// README.md's example, step by step.
import test_tabs { wait }
import ../rules/zip { unzip }
import ../state/painter { Painter }
import ../state/ruler { Ruler }
import ./helpers { EvenRuler, FakePainter, download_json, open_with_list, statuses, verdict }

with test_tabs, Ruler = EvenRuler {}, Painter = FakePainter {}

test "the example runs as it's shown" {
  set_time_limit(120s)
  tab = open_with_list(
    "Name,Role,In,Duration\nAnn Lee,Cook,01:00:00:00,5\nBo Yang,Vet,01:00:10:00,1"
  )
  expect verdict(tab) == ["Ready. Its words keep still for 90 frames, and take 25 to read."]
  tab.click("Caption 2: Bo Yang")
  expect verdict(tab)
    == ["Too short. It has 25 frames, and needs 60 to play without being sped up."]
  tab.click("Make it 2.40 s")
  expect statuses(tab) == ["Ready", "Ready"]
  tab.click("Export")
  file = download_json(tab)
  expect [0, 1].map(index => Text(file.at("captions").item(index).at("out").text()))
    == ["01:00:05:00", "01:00:12:10"]
  tab.click("Download CSV")
  tab.click("Download pictures")
  wait(5s)
  expect tab.downloads().map(it => it.name) == ["keyframes.json", "keyframes.csv", "captions.zip"]
  paths = unzip(tab.downloads()[2].body).map(((path, _)) => path)
  expect ["captions.edl", "001_Ann_Lee/", "002_Bo_Yang/"].map(
    start => paths.count(path => path.starts_with(start))
  ) == [1, 125, 60]
}
