test "a screen time can be written in many ways" {
  text = each(
    "4.4",
    " 4,4 s",
    "4.40 Seconds",
    "110f",
    "110 frames",
    "0:04.4",
    "0:00:04.4",
    "00:00:04:10",
    "4.4000000001",
  )
  expect Rate.fps_25.read_time(text) == 110
}

test "seconds round to the nearest frame" {
  expect Rate.fps_25.read_time("4.01") == 100
  expect Rate.fps_25.read_time("4.5") == 113
  expect Rate.fps_25.read_time(".4") == 10
  expect Rate.ntsc_30.read_time("1:00") == 1798
  expect Rate.ntsc_30.read_time("00:01:00:00") == 1800
}

test "what isn't a screen time is refused" {
  text = each(
    "",
    "s",
    "f",
    ".",
    "0",
    "-3",
    "soon",
    "4.x",
    "1.5f",
    "4:",
    "10:01",
    "99999:99999:99999",
    "99999999999999999999",
  )
  expect each(Rate.fps_25, Rate.ntsc_60).read_time(text) is none
}

expect Rate.fps_25.read_time("00:00:04:25") is none

test "any text can be tried" (rate: Rate, text: Text) { expect (rate.read_time(text) else 1) >= 1 }

test "every length that the page shows reads back as itself" (rate: Rate, frames: u16) {
  if not (1 <= frames <= rate.longest_caption()) { return }
  expect rate.read_time(rate.in_seconds(frames)) == Int(frames)
}

test "a minute is the frames that 60 gives" {
  (rate, minute) = each((Rate.fps_25, 1500), (Rate.ntsc_24, 1439), (Rate.ntsc_30, 1798))
  expect not rate.is_over_a_minute(minute) and rate.is_over_a_minute(minute + 1)
  expect not rate.is_over_a_minute(none)
}
