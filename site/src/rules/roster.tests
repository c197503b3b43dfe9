import ./rate { Rate }

fn read_back(pasted: Str) -> List<Text> {
  read_list(pasted).entries.map(it => "{it.name}|{it.role}|{it.time}")
}

test "a list may come from a spreadsheet or be typed" {
  pasted = each(
    "Ann Lee\tHead, Sales\t4.5\r\n\r\nBo\tCook\t3\r\n",
    " Ann  Lee, \"Head, Sales\", 4.5\nBo, Cook, 3,\n,,",
    "Ann Lee;Head, Sales;4.5\nBo;Cook;3",
    "Ann Lee\t\"Head,\nSales\"\t4.5\nBo\tCook\t3",
    "Duration\tNote\tName\tJob title\n4.5\tok\tAnn Lee\tHead, Sales\n3\t\tBo\tCook",
    "Name\tWhat they do\tOn screen (s)\nAnn Lee\tHead, Sales\t4.5\nBo\tCook\t3",
  )
  expect read_back(pasted) == ["Ann Lee|Head, Sales|4.5", "Bo|Cook|3"]
}

test "a line that lacks something is kept" {
  expect read_back("Ann, 4\nBo, Cook\nCy\n, Cook, 3") == ["Ann||4", "Bo|Cook|", "Cy||", "|Cook|3"]
  expect read_back(" \n") == []
}

test "a first line that has a time isn't a header" {
  expect read_back("Speaker, Title, 4") == ["Speaker|Title|4"]
}

test "a stray comma doesn't make a wrong time" {
  expect read_back("Ann, Channel, 4, 6\nBo, Cook, 4,5") == ["Ann|Channel|4, 6", "Bo|Cook|4,5"]
  expect read_back("Name, Role, Time\nAnn, Channel, 4, 6") == ["Ann|Channel|4 | 6"]
  expect Rate.fps_25.read_time("4, 6") is none
}

test "a nickname keeps its quotes, but a quote that's never closed is refused" {
  expect read_back("Al \"Ace\" Roy, Pilot, 4") == ["Al \"Ace\" Roy|Pilot|4"]
  expect read_list("Bo, Cook, 3\n\"Al, Pilot, 4\nCy, Vet, 5") fails csv.ParseError { line: 2, .. }
}

test "quotes from a spreadsheet come through unchanged" {
  expect read_back(`Al,"Author, ""Tides""",4`) == [`Al|Author, "Tides"|4`]
  expect read_back("\"Ace\" Roy\tPilot\t4") == [`"Ace" Roy|Pilot|4`]
}

test "a nickname on one line doesn't spoil a quoted cell on another" {
  ace = `Al "Ace" Roy|Pilot|4`
  expect read_back("Ann\t\"Head of\nSales\"\t5\nAl \"Ace\" Roy\tPilot\t4")
    == ["Ann|Head of Sales|5", ace]
  expect read_back([`Bo,"Author, ""Tides""",5`, `Al "Ace" Roy,Pilot,4`].join("\n"))
    == [`Bo|Author, "Tides"|5`, ace]
}

test "commas in loose quotes don't outvote a header's semicolons" {
  lines = ["Name;Role;Secs", `12" vinyl; "Head, Sales";4`, `"Ace" Roy; "Head, Sales";4`]
  expect read_back(lines.join("\n")) == [`12" vinyl|Head, Sales|4`, `"Ace" Roy|Head, Sales|4`]
}

test "any text is read or refused" (pasted: Text) {
  list = read_list(pasted) catch _ { return }
  expect list.entries.all(entry => entry.name == entry.words().name)
}

// A test that calls this runs once with commas, and once with tabs.
fn sheet(lines: [Str]) -> Text { lines.join("\n").replace(",", each(",", "\t")) }

fn read_sheet(lines: [Str]) -> List<Text> { read_back(sheet(lines)) }

test "a role or screen time with no known heading is left empty" {
  expect read_sheet(["#,Name,Duration", "7,Ann Lee,5"]) == ["Ann Lee||5"]
  expect read_sheet(["No.,Name,Organisation,Duration", "7,Ann Lee,RNLI,5"]) == ["Ann Lee||5"]
  expect read_sheet(["Name,Role,In,Out", "Ann Lee,Cook,00:01:10:00,00:01:15:00"])
    == ["Ann Lee|Cook|"]
}

test "a row's number isn't taken for a name that has no known heading" {
  expect read_sheet(["#,Guest,Duration", "7,Ann Lee,5"]) == ["||5"]
}

test "a header is found under a title, which is kept" {
  expect read_sheet(["Episode 4,,", "#,Name,Frames", "7,Ann Lee,110"])
    == ["Episode 4||", "Ann Lee||110f"]
}

test "a later line isn't a header for one word, or once the screen times have begun" {
  expect read_sheet(["Ann,Cook", "Bo,Speaker", "Cy,Vet,4"])
    == ["Ann|Cook|", "Bo|Speaker|", "Cy|Vet|4"]
  expect read_sheet(["Ann,Cook,4", "Role,Name", "Cy,Vet,4"])
    == ["Ann|Cook|4", "Role|Name|", "Cy|Vet|4"]
}

test "three columns with the name first are all taken" {
  expect read_sheet(["Name,What they do,How long", "Ann Lee,Cook,5"]) == ["Ann Lee|Cook|5"]
  expect read_sheet(["Name,Duration,What they do", "Ann Lee,5,Cook"]) == ["Ann Lee|Cook|5"]
  expect read_sheet(["Name,How long,Role", "Ann Lee,5,Cook"]) == ["Ann Lee|Cook|5"]
}

test "a line that's longer than its header gets no time from another column" {
  expect read_sheet(["Name,Role,Duration,Notes", "Ann,Cook,5,takes 2,3"]) == ["Ann|Cook|"]
  expect read_sheet(["Name,Role,Scenes,Duration", "Ann,Cook,3,4,5"]) == ["Ann|Cook|"]
  expect read_sheet(["Name,Role", "Ann,Cook,5"]) == ["Ann|Cook|"]
  expect read_sheet(["Name,Duration", "Ann,110,f", "Bo,5,,"]) == ["Ann||", "Bo||5"]
}

test "a decimal comma in the last column is put back under a header too" {
  expect read_back("Name,Role,Duration\nBo,Cook,4,5") == ["Bo|Cook|4,5"]
  expect read_back("#,Name,Duration\n7,Bo,4,5 s") == ["Bo||4,5 s"]
  expect read_back("#,Name,Duration\n7,Bo,,5\n8,Cy,4,,5\n9,Di,4,ok") == ["Bo||", "Cy||", "Di||"]
}

fn frames_of(lines: [Str], rate: Rate = :fps_25) -> List<Int?> {
  read_list(sheet(lines)).entries.map(entry => rate.read_time(entry.time))
}

test "a cell past the usual three columns isn't a screen time" {
  expect frames_of(["Name,Role,Duration", "Ann,Cook,,7", "Bo,Vet,4,,5"]) == [none, none]
  expect frames_of(["Name,Role,Frames", "Ann,Cook,,900"]) == [none]
}

test "a screen time's heading may end in a unit, or be one" {
  expect frames_of(["#,Name,Role,Duration (s)", "7,Ann Lee,Cook,5", "8,Bo Yang,Vet,4"])
    == [125, 100]
  expect frames_of([
    "Name,Role,TC In,TC Out,Duration (s)",
    "Ann Lee,Cook,00:01:10:00,00:01:15:00,5",
  ]) == [125]
  expect read_sheet(["Name,Secs", "Ann Lee,5"]) == ["Ann Lee||5"]
}

test "under a heading of frames, a bare number counts frames" {
  heading = each("Duration (frames)", "Frames", "How long (f)")
  lines = ["Name,Role,{heading}", "Ann Lee,Cook,110", "Bo Yang,Vet,4 s", "Cy Roe,Pilot,4.5"]
  expect frames_of(lines) == [110, 100, none]
  expect frames_of(lines, rate: :fps_50) == [110, 200, none]
}

fn under_frames(cell: Str) -> Int? {
  Rate.fps_25.read_time(read_list("Name\tFrames\nAnn\t{cell}").entries[0].time)
}

test "a thousand frames don't become one" {
  lines = [
    "Name|Role|Frames", "Ann Lee|Cook|1,000", "Bo Yang|Vet|1.000", "Cy Roe|Pilot|110.0",
    "Di Fox|Nurse|1000",
  ]
  entries = read_list(lines.join("\n").replace("|", "\t")).entries
  expect entries.map(entry => Rate.fps_25.read_time(entry.time)) == [none, none, 110, 1000]
}

test under_frames {
  "900"         => 900
  "110.00"      => 110
  "110,0"       => 110
  "110.0001"    => none
  "4,5"         => none
  ".5"          => none
  "0"           => none
  ""            => none
  "110 frames"  => 110
  "4.0 s"       => 100
  "0:04.0"      => 100
  "00:00:04:10" => 110
}

fn read_timecodes(pasted: Str) -> List<Text> {
  read_list(pasted).entries.map(it => "{it.name}|{it.role}|{it.time}|{it.start}|{it.end}")
}

test "three columns never make an In or an Out into a role or a screen time" {
  expect read_timecodes(sheet(["Name,Role,In", "Ann,Cook,00:00:40:00"]))
    == ["Ann|Cook||00:00:40:00|"]
  expect read_timecodes("Name,Start,End\nAnn,00:00:40:00,00:00:45:00")
    == ["Ann|||00:00:40:00|00:00:45:00"]
  expect read_timecodes("Name,Start,In\nAnn,00:00:30:00,00:00:40:00") == ["Ann|||00:00:40:00|"]
}

test "a drop-frame timecode's semicolon isn't taken for the separator" {
  title = each("", "Episode 4\n", "Episode 4,,\n", "Harbor; episode 4\n")
  line = "Ann,00:00:58;00,00:01:03;00\n"
  expect read_timecodes("{title}Name,In,Out\n{line.repeat(each(1, 2, 30))}").last()
    == "Ann|||00:00:58;00|00:01:03;00"
}

test "a line that's longer than its header gets no screen time from its Out" {
  expect read_timecodes("Name,In,Out,Role\nAnn,00:00:40:00,00:00:45:00,Head, Sales")
    == ["Ann|Head| | Sales|00:00:40:00|00:00:45:00"]
}

test "a tab inside a cell doesn't make a list one of tabs" {
  expect read_back("Name,Role,Duration,Notes\nAnn Lee,Cook,5,\"see\tpage 2\"\nBo Yang,Vet,4,")
    == ["Ann Lee|Cook|5", "Bo Yang|Vet|4"]
  expect read_back("\"Name\",\"Role\",\"Duration\"\n\"Ann Lee\t\",\"Cook\",\"5\"")
    == ["Ann Lee|Cook|5"]
  expect read_back("Name;Role;Duration\nAnn Lee;Head\tcook;4,4") == ["Ann Lee|Head cook|4,4"]
  expect read_back("Name\tRole\tDuration\nAnn Lee\tHead, Sales\t5") == ["Ann Lee|Head, Sales|5"]
}

test "a header may have a stray tab of its own, or no separator at all" {
  header =
    each("Name,Role\t,Secs", "Name,\tRole,\tSecs", "Name\t,Doing,For", "Take\t4\nName,Role,Secs")
  expect read_back("{header}\nAnn\tLee,Cook,5").last() == "Ann Lee|Cook|5"
  expect read_back("Name\nAnn\tLee\nBo") == ["Ann Lee||", "Bo||"]
}

test "commas in a header of tabs don't split it" {
  expect read_back("Name\tTeam, desk, title\nAnn\tCook") == ["Ann||"]
  expect read_back("Name, surname\tRole\tHow long\nAnn\tCook\t5") == ["|Cook|"]
}

test "without a header, a tab is still the separator, whatever words the roles have" {
  expect read_back("Ann\tHost, speaker, author\t\nBo\tVet\t4")
    == ["Ann|Host, speaker, author|", "Bo|Vet|4"]
  expect read_back("Bo\tVet\t4\nAnn\tHost, speaker, title\t")
    == ["Bo|Vet|4", "Ann|Host, speaker, title|"]
  expect read_back("Ann,Cook,5\nBo\tYang,Vet,4") == ["Ann,Cook,5||", "Bo|Yang,Vet,4|"]
}

test "the separator needn't come from the line that's the header" {
  // The first line's lone heading gives the separator.
  expect read_back("Title;Harbor, part two\nRole;Name;Secs\nCook;Ann;4")
    == ["Title|Harbor, part two|", "Ann|Cook|4"]

  // A comma would find a screen time in this header, so its tab is only a guess.
  expect read_back("Role\tName\tTakes 1, 2\nCook\tAnn\tok") == ["Ann|Cook|"]
}

test "spaces past a header's end aren't a cell too many" {
  expect read_sheet(["Name,Role,Secs", "Ann,Cook,4,\u{a0},\u{200b}"]) == ["Ann|Cook|4"]
}
