import ./entry { Entry }
import ./lineup { line_up }
import ./presets { example_list, newsroom }
import ./rate { Rate }
import ./reading { frames_to_read }
import ./roster { read_list }
import ./samples { caption_of, measured, plain }
import ./template { Template, Words }

fn job_for(entries: [Entry], template: Template) -> Job {
  rig = Rig(template)
  Job(rig, line_up(rig, entries, entries.map(entry => measured(entry.name, entry.role))))
}

fn folder(name: Str) -> Text { folder_of(caption_of(plain(), name, 100)) }

test folder {
  "Ann Lee"                => "001_Ann_Lee"
  "../A/B: C."             => "001_A_B_C"
  "Tomás Ó Briain"         => "001_Tomás_Ó_Briain"
  "Toma\u{301}s"           => "001_Tomás"
  "O'Neill-Fox, 3rd"       => "001_O_Neill_Fox_3rd"
  "प्रिया शर्मा"             => "001_प्रिया_शर्मा"
  "李伟 ليلى ٣"            => "001_李伟_ليلى_٣"
  "Jo \u{2764}\u{fe0f} Bo" => "001_Jo_Bo"
  "???"                    => "001"
}

test "a folder has its whole number, and is cut to 60 characters, between letters" {
  expect folder_of(caption_of(plain(), "Jo", 100, number: 1234)) == "1234_Jo"
  expect folder("é".repeat(57)) == "001_{"é".repeat(56)}"
  expect folder("{"x".repeat(55)}q\u{301}") == "001_{"x".repeat(55)}"
}

test "any name gives a path that a disk can hold, in its own folder" (name: Text) {
  named = folder(name.repeat(each(1, 20)))
  expect named == "001" or named.starts_with("001_")
  expect named.char_count() <= 60 and picture_path(named, 0).split('/').list()[1].size <= 255
  expect named.bytes.all(byte => byte is '0'..='9' | 'a'..='z' | 'A'..='Z' | '_' or byte > 127)
}

test "the edit list has the placed captions in order of In" {
  list = """
    Name,Role,In,Out,Duration
    Bo Yang,Vet,10:01:15:00,10:01:19:12
    Ann Lee,Cook,10:01:10:00,10:01:15:00
    Gus Orr,Mate,,,4
    Too Short,Vet,10:00:00:00,,1
    """
  expect job_for(read_list(list).entries, newsroom()).edit_list() == """
    TITLE: Captions
    FCM: NON-DROP FRAME

    001  AX       V     C        00:00:00:00 00:00:05:00 10:01:10:00 10:01:15:00
    * FROM CLIP NAME: 002_Ann_Lee

    002  AX       V     C        00:00:00:00 00:00:04:12 10:01:15:00 10:01:19:12
    * FROM CLIP NAME: 001_Bo_Yang

    """
}

test "with Drop-frame on, all four of an event's timecodes are drop-frame" {
  entry = Entry { name: "Ann", start: "00:09:30:00", time: "1800f" }
  job = job_for([entry], Template { ..newsroom(), rate: :ntsc_30, is_drop_frame: true })
  expect job.edit_list()?.lines()[1..4] == [
    "FCM: DROP FRAME",
    "",
    "001  AX       V     C        00:00:00;00 00:01:00;02 00:09:30;00 00:10:30;00",
  ]
}

test "the example isn't too large at any frame rate, and has no edit list" {
  job = job_for(example_list(), Template { ..newsroom(), rate: Rate.all[each(0..8)] })
  expect job.pictures > 4000 and job.edit_list() is none
}

test "it has 4,780 pictures in 36 folders of one ZIP" {
  job = job_for(example_list(), newsroom())
  [captions] = job.zips else panic("it fits in one ZIP")
  folders = captions.map(folder_of)
  expect job.pictures == 4780 and folders.size == 36 and job.zip_name(0) == "captions.zip"
  expect folders[2..4] == ["003_Li_Wei", "005_Tomás_Ó_Briain"]
}

test "a job is refused past 20,000 pictures, and a flagged caption has none" {
  entries = [("Ann", 15_000), ("", 15_000), ("Bo", 5000)].map(((name, frames)) => Entry {
    name,
    time: "{frames}f",
  })

  job = job_for(entries, plain())
  expect job.pictures == 20_000
    and [0, 1].map(it => job.zip_name(it)) == ["captions_1_of_2.zip", "captions_2_of_2.zip"]
  expect job_for(entries[..2] + [Entry { name: "Bo", time: "5001f" }], plain()) fails TooLarge {
    pictures: 20_001,
  }
}

test "so no edit list has over 999 events" (rate: Rate) {
  expect 1000 * frames_to_read(Template { ..plain(), rate }, Words { name: "", role: "" })
    > most_pictures
}

test "each ZIP is filled with whole captions, as far as there's room" (lengths: List<u8>) {
  captions = lengths[..min(lengths.size, 20)].map(frames => caption_of(plain(), "Ada", Int(frames)))
  zips = Job(Rig(plain()), captions, zip_size: 200).zips
  for index, zip in zips {
    expect zip.size == 1 or (zip.size > 1 and count_pictures(zip) <= 200)
    if zips.get(index + 1) is some(next) {
      expect count_pictures(zip) + count_pictures(next[..1]) > 200
    }
  }
}
