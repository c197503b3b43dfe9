// Says in words what's wrong with a caption.
import ./caption { Caption, TimeFlag, least_frames }
import ./rig { Rig }
import ./timing { entrance_and_exit, shortest }

pub data Problem { title: Text, detail: Text }

pub fn problems(caption: Caption, rig: Rig) -> List<Problem> {
  // A caption is never held back without a reason, or passed in spite of one.
  claim result.is_empty() == caption.is_ready()

  var found = List<Problem>()
  if caption.words.name.is_empty() {
    found.push(Problem { title: "No name", detail: "Give this caption a name." })
  }

  if caption.schedule.flag is some(flag) { found.push(time_problem(flag, caption, rig)) }
  if caption.overflow is some(overflow) {
    outer = overflow.background.map(name => "“{name}”") else "the safe area"
    found.push(Problem {
      title: "Overflows",
      detail: "“{overflow.layer}” runs {overflow.pixels} px past {outer}.",
    })
  }

  found
}

fn time_problem(flag: TimeFlag, caption: Caption, rig: Rig) -> Problem {
  schedule = caption.schedule
  match flag {
    :no_time => Problem {
      title: "No time",
      detail: "Write a screen time of up to ten minutes, such as 4.5, 110f or 00:00:04:10.",
    }
    :too_short => Problem { title: "Too short", detail: why_too_short(caption, rig) }
    :cannot_stretch => Problem {
      title: "Can't stretch",
      detail: "Every part of the template is fixed. Mark one as stretchable or repeating.",
    }
    :not_still_enough => Problem {
      title: "Hard to read",
      detail: "Its words keep still for {count(schedule.still)}, and take {schedule.to_read} to read.",
    }
  }
}

fn why_too_short(caption: Caption, rig: Rig) -> Text {
  least = least_frames(rig, caption.words)
  needs = "It has {count(caption.schedule.frames else 0)}, and needs {least}"
  if least == shortest(rig.beats) { return "{needs} to play without being sped up." }
  "{needs}: {entrance_and_exit(rig.beats)} to enter and exit, and {caption.schedule.to_read} to be read."
}

fn count(frames: Int) -> Text { frames.with_noun("frame", "frames") }
