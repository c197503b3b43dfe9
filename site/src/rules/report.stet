// Says in words what's wrong with a caption.
import ./caption { Caption, TimeFlag, least_frames }
import ./cue { Fault }
import ./lineup { Obstacle }
import ./rig { Rig }
import ./template { Template }
import ./timing { can_stretch, entrance_and_exit, lay_out, longest, shortest }

// Someone's name is kept apart from the words round it, since it may run the other way.
pub data Sentence { before: Text, name: Text = "", after: Text = "" }

pub data Problem { title: Text, detail: Sentence }

// This is for a problem that names nobody.
fn Problem.new(title: Str, detail: Str) -> Problem {
  Problem { title, detail: Sentence { before: detail } }
}

pub fn Problem.text(self) -> Text { "{@title}. {@detail.before}{@detail.name}{@detail.after}" }

pub fn problems(caption: Caption, rig: Rig) -> List<Problem> {
  // A caption is never held back without a reason, or passed in spite of one.
  claim result.is_empty() == caption.is_ready()

  var found = List<Problem>()
  if caption.words.name.is_empty() { found.push(Problem("No name", "Give this caption a name.")) }

  placement = caption.placement
  if placement.fault is some(fault) {
    found.push(Problem("Bad timecode", why_bad(fault, rig.template)))
  }

  if caption.overlap is some(overlap) {
    found.push(Problem {
      title: "Overlaps",
      detail: mentioning(
        "It shares {count(overlap.frames)} with ",
        overlap.number,
        overlap.name,
        ".",
      ),
    })
  }

  // If the timecodes were to give the screen time, mending them is all that it needs.
  if caption.schedule.flag is some(flag)
      and not (placement.sets_time and placement.fault is not none) {
    found.push(time_problem(flag, caption, rig))
  }

  if caption.overflow is some(overflow) {
    outer = overflow.background.map(name => "“{name}”") else "the safe area"
    found.push(Problem("Overflows", "“{overflow.layer}” runs {overflow.pixels} px past {outer}."))
  }

  found
}

fn time_problem(flag: TimeFlag, caption: Caption, rig: Rig) -> Problem {
  schedule = caption.schedule
  match flag {
    :no_time if caption.placement.sets_time =>
      Problem("No time", "Its In and Out are over ten minutes apart.")
    :no_time => Problem(
      "No time",
      "Write a screen time of up to ten minutes, such as 4.5, 110f or 00:00:04:10.",
    )
    :too_short => Problem("Too short", why_too_short(caption, rig))
    :cannot_stretch if can_stretch(rig.beats) => Problem(
      "Can't stretch",
      "It has {count(schedule.frames else 0)}, but its parts' limits allow only {longest(rig.beats)}. Shorten it, or raise a part's Longest.",
    )
    :cannot_stretch => Problem(
      "Can't stretch",
      "Every part of the template is fixed. Mark one as stretchable or repeating.",
    )
    :not_still_enough => Problem(
      "Hard to read",
      "Its words keep still for {count(schedule.still)}, and take {schedule.to_read} to read.",
    )
  }
}

fn why_too_short(caption: Caption, rig: Rig) -> Text {
  least = least_frames(rig, caption.words)
  needs = "It has {count(caption.schedule.frames else 0)}, and needs {least}"
  if least == shortest(rig.beats) { return "{needs} to play without being sped up." }
  why = "{needs}: {entrance_and_exit(rig.beats)} to enter and exit, and {caption.schedule.to_read} to be read."
  if not can_stretch(rig.beats) or lay_out(rig.beats, least) is not none { return why }
  "{why} Its parts' limits allow only {longest(rig.beats)}."
}

fn why_bad(fault: Fault, template: Template) -> Text {
  match fault {
    :unreadable(mark) => "Its {mark.label} can't be read. Write it as HH:MM:SS:FF."
    :has_semicolon(mark) => "Its {mark.label} has a semicolon, which needs 29.97 or 59.94 fps and the Template tab's Drop-frame switch."
    :no_such_frame(mark) => {
      counted = if template.counting().is_drop_frame() { ", drop-frame" } else { "" }
      "Its {mark.label} doesn't exist at {template.rate.label} frames a second{counted}."
    }
    :reaches_a_day(mark) => "Its {mark.label} reaches 24 hours."
    :no_in => "It has an Out, but no In."
    :not_after_in => "Its Out isn't after its In."
    :disagrees(between, asked) =>
      "Its In and Out are {count(between)} apart, but its screen time is {asked}."
  }
}

pub fn why_not_offered(time: Str, obstacle: Obstacle) -> Sentence {
  match obstacle {
    :caption(number, name) => mentioning("It needs {time}, but ", number, name, " is in the way.")
    :end_of_day => Sentence { before: "It needs {time}, but its Out would reach 24 hours." }
  }
}

// A sentence about another caption, which gives its number and any name.
fn mentioning(before: Str, number: Int, name: Str, after: Str) -> Sentence {
  if name.is_empty() {
    return Sentence { before: "{before}caption {number}{after}" }
  }

  Sentence { before: "{before}caption {number} (", name, after: "){after}" }
}

fn count(frames: Int) -> Text { frames.with_noun("frame", "frames") }
