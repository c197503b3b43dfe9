// Which pictures are downloaded, what they're called, and the edit list that places them.
import unicode
import ./caption { Caption }
import ./cue { Slot }
import ./rig { Rig }

// A picture takes about 60 KB, and a browser may have to hold all of a job's ZIPs at once. A ready
// caption lasts at least a second, so this also keeps an edit list within its 999 events.
pub const most_pictures = 20_000

// A ZIP has more than this only if it has just one caption.
pub const pictures_in_a_zip = 5000

pub data TooLarge { pictures: Int }

pub fn TooLarge.reason(self) -> Text {
  "That's {@pictures.with_commas()} pictures, and one download can have {most_pictures.with_commas()}. Use fewer or shorter captions."
}

// `zips` has the captions for each ZIP.
pub type Job {
  pub readonly rig: Rig,
  pub readonly zips: List<List<Caption>>,
  pub readonly pictures: Int,
}

pub fn count_pictures(captions: [Caption]) -> Int {
  captions.filter(caption => caption.is_ready()).sum(caption => caption.schedule.played_frames())
}

pub fn Job.new(rig: Rig, captions: [Caption], zip_size: Int = pictures_in_a_zip) -> Job
    fails TooLarge {
  // Each ready caption is in just one ZIP, and a flagged one is in none.
  claim if succeeds {
    result.zips.flat_map(zip => zip) == captions.filter(caption => caption.is_ready())
  }

  claim fails == (count_pictures(captions) > most_pictures)

  pictures = count_pictures(captions)
  if pictures > most_pictures { fail TooLarge { pictures } }
  var zips = List<List<Caption>>(), last = List<Caption>(), filled = 0
  for caption in captions.filter(it => it.is_ready()) {
    frames = caption.schedule.played_frames()
    if not last.is_empty() and filled + frames > zip_size {
      zips.push(replace(edit last, []))
      filled = 0
    }

    last.push(caption)
    filled += frames
  }

  if not last.is_empty() { zips.push(last) }
  Job { rig, zips, pictures }
}

pub fn Job.zip_name(self, index: Int) -> Text {
  match @zips {
    [[only]] => "{folder_of(only)}.zip"
    [_] => "captions.zip"
    else => "captions_{index + 1}_of_{@zips.size}.zip"
  }
}

// With 4 bytes to a character, a picture's name still fits in the 255 bytes that a disk allows.
const longest_folder = 60

pub fn folder_of(caption: Caption) -> Text {
  var whole = caption.number.zero_pad(3), is_in_run = false
  for character in unicode.nfc(caption.words.name).chars {
    is_accent = is_in_run and unicode.mark_category(character) is not none
    is_kept = unicode.is_letter(character) or unicode.is_digit(character) or is_accent
    if is_kept and not is_in_run { whole.push('_') }
    if is_kept { whole.push_char(character) }
    is_in_run = is_kept
  }

  var folder = ""
  for letter in unicode.graphemes(whole) {
    if folder.char_count() + letter.char_count() > longest_folder { break }
    folder.add(letter)
  }

  folder
}

pub fn picture_path(folder: Str, frame: Int) -> Text { "{folder}/{folder}_{frame.zero_pad(5)}.png" }

// This is CMX 3600, for the whole job. Returns none if no caption has a place.
pub fn Job.edit_list(self) -> Text? {
  var events = List<(Slot, Text)>()
  for zip in @zips {
    for caption in zip {
      if caption.placement.slot is some(slot) { events.push((slot, folder_of(caption))) }
    }
  }

  if events.is_empty() { return none }
  events.sort_by(event => event.0.start)
  counting = @rig.template.counting()
  var text =
    "TITLE: Captions\nFCM: {if counting.is_drop_frame() { "DROP" } else { "NON-DROP" }} FRAME\n"
  for index, (slot, folder) in events {
    times = [0, slot.frames(), slot.start, slot.end].map(frame => counting.write(frame))
    text.add("\n{(index + 1).zero_pad(3)}  AX       V     C        {times.join(" ")}\n")
    text.add("* FROM CLIP NAME: {folder}\n")
  }

  text
}
