fn frame_of(text: Str, counting: Counting) -> Int? { counting.frame_at(try Timecode.read(text)) }

test frame_of {
  "00:00:00:00", :non_drop_25 => 0
  "10:01:15:12", :non_drop_25 => 901_887
  "23:59:59:24", :non_drop_25 => 2_159_999
  "24:00:00:00", :non_drop_25 => none
  "00:60:00:00", :non_drop_25 => none
  "00:00:60:00", :non_drop_25 => none
  "00:00:30:25", :non_drop_25 => none
  "00:01:00:00", :non_drop_30 => 1800
  "00:01:00;01", :drop_30     => none
  "00:01:00;02", :drop_30     => 1800
  "00:01:00:02", :drop_30     => 1800
  "00:10:00;00", :drop_30     => 17_982
  "01:00:00;00", :drop_30     => 107_892
  "00:01:00;03", :drop_60     => none
  "00:01:00;04", :drop_60     => 3600
}

test "only HH:MM:SS:FF is a timecode" {
  text = each(
    "",
    "40",
    "0:00:40:00",
    "00:00:40:0",
    "00:00:40.00",
    "00;00;40;00",
    "+0:00:40:00",
    "00:00:40:é",
  )
  expect Timecode.read(text) is none
}

test "a timecode counts a rate's own frames, and drops only at 29.97 and 59.94" {
  (rate, is_wanted) = (Rate.all[each(0..8)], each(false, true))
  counting = counting_for(rate, is_wanted)
  expect counting.per_second == rate.nominal()
  expect counting.is_drop_frame()
    == (is_wanted and (rate.label == "29.97" or rate.label == "59.94"))
}

test "a counter that ticks through a whole day agrees at every frame" {
  set_time_limit(120s)
  counting = Counting.all[each(0..7)]
  var frame = 0
  for second in 0..86_400 {
    for frames in 0..counting.per_second {
      code = Timecode {
        hours: second / 3600,
        minutes: second / 60 % 60,
        seconds: second % 60,
        frames,
      }

      if second % 60 == 0 and second % 600 != 0 and frames < counting.skipped {
        expect counting.frame_at(code) is none
        continue
      }

      expect counting.frame_at(code) == frame and counting.timecode_of(frame) == code
      frame += 1
    }
  }

  expect frame == counting.day()
}

test "a timecode that's written reads back" (counting: Counting, number: u32) {
  frame = Int(number) % counting.day()
  written = counting.write(frame)
  expect frame_of(written, counting) == frame and written.has(';') == counting.is_drop_frame()
}
