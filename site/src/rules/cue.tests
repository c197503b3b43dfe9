import ./rate { Rate }
import ./samples { plain }

// A line is written as "In|Out|screen time".
fn cue_of(line: Str, rate: Rate = :fps_25, is_drop_frame: Bool = false) -> Cue {
  cells = line.split('|').list()
  entry = Entry { name: "Ann", start: cells[0], end: cells[1], time: cells[2] }
  Cue.of(entry, Template { ..plain(), rate, is_drop_frame })
}

fn frames_and_slot(line: Str) -> (Int?, (Int, Int)?) {
  cue = cue_of(line)
  expect cue.placement.fault is none
  (cue.frames, cue.placement.slot.map(slot => (slot.start, slot.end)))
}

test frames_and_slot {
  "||5"                          => (125, none)
  " | |"                         => (none, none)
  "00:00:40:00||"                => (none, none)
  "00:00:40:00||5"               => (125, (1000, 1125))
  " 00:00:40:00 |00:00:45:00| "  => (125, (1000, 1125))
  "00:00:40:00|00:00:45:00|125f" => (125, (1000, 1125))
  "00:00:40:00|00:00:45:00|soon" => (none, (1000, 1125))
  "00:00:00:00|00:10:00:00|"     => (15_000, (0, 15_000))
  "00:00:00:00|00:10:00:01|"     => (none, (0, 15_001))
  "23:59:56:00||99f"             => (99, (2_159_900, 2_159_999))
}

fn fault_of(line: Str) -> Fault? {
  placement = cue_of(line).placement
  expect placement.slot is none
  placement.fault
}

test fault_of {
  "40||5"                     => :unreadable(:start)
  "00:00:40:00|later|"        => :unreadable(:end)
  "00:00:40;00||5"            => :has_semicolon(:start)
  "00:00:30:25||4"            => :no_such_frame(:start)
  "00:00:30:00|00:00:60:00|"  => :no_such_frame(:end)
  "|00:00:45:00|4"            => :no_in
  "00:00:50:00|00:00:50:00|"  => :not_after_in
  "23:59:58:00|00:00:02:00|4" => :not_after_in
  "00:00:12:00|00:00:17:00|4" => :disagrees(between: 125, asked: 100)
  "23:59:56:00||4"            => :reaches_a_day(:end)
  "23:59:56:00|24:00:00:00|"  => :reaches_a_day(:end)
  "24:00:00:00||4"            => :reaches_a_day(:start)
}

test "drop-frame changes how an In and an Out count, and not a screen time" {
  line = each("00:00:58;00|00:01:03;00|", "00:00:58:00|00:01:03:00|")
  expect cue_of(line, rate: :ntsc_30, is_drop_frame: true).frames == 148
  expect cue_of(line, rate: :ntsc_60, is_drop_frame: true).frames == 296
  expect cue_of("||00:01:00:00", rate: :ntsc_30, is_drop_frame: true).frames == 1800
  expect cue_of("||00:00:04;00", rate: :ntsc_30, is_drop_frame: true).frames is none
  expect cue_of("00:00:58:00|00:01:03:00|", rate: :fps_30, is_drop_frame: true).frames == 150
}

test "an Out and a screen time give the same cue, alone or together" (
  rate: Rate,
  is_drop_frame: Bool,
  from: u32,
  length: u16,
) {
  counting = Template { ..plain(), rate, is_drop_frame }.counting()
  frames = 1 + length % rate.longest_caption()
  start = Int(from) % (counting.day() - frames)
  (written_in, written_out) = (counting.write(start), counting.write(start + frames))
  for rest in ["{written_out}|", "|{frames}f", "{written_out}|{rate.in_seconds(frames)}"] {
    cue = cue_of("{written_in}|{rest}", rate: rate, is_drop_frame: is_drop_frame)
    expect cue.frames == frames and cue.placement.slot == Slot { start, end: start + frames }
  }
}
