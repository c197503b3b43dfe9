// Makes the whole list's captions, and keeps them out of each other's way in the edit.
import ./caption { Caption, Overlap }
import ./cue { Cue, Slot, names, with_time }
import ./entry { Entry }
import ./geometry { Measured }
import ./rig { Rig }

spec fn are_apart(one: Slot?, other: Slot?) -> Bool {
  (some(a), some(b)) = (one, other) else return true
  every frame: Int { not (a.start <= frame < a.end and b.start <= frame < b.end) }
}

fn shared_frames(one: Slot, other: Slot) -> Int {
  min(one.end, other.end) - max(one.start, other.start)
}

// The index of the first slot that shares a frame with this one, leaving out its `own`.
fn first_met(slot: Slot, own: Int, slots: [Slot?]) -> Int? {
  claim if result is some(met) {
    0 <= met < slots.size and met != own and not are_apart(slot, slots[met])
  }

  claim every i in 0..(result else slots.size) { i == own or are_apart(slot, slots[i]) }

  for index, placed in slots {
    other = placed else continue

    // This runs for every pair of captions, so the quickest test comes first.
    if other.end <= slot.start or slot.end <= other.start { continue }
    if index != own and shared_frames(slot, other) > 0 { return index }
  }

  none
}

fn overlap_of(own: Int, slots: [Slot?], texts: [Measured]) -> Overlap? {
  slot = try slots[own]
  met = try first_met(slot, own, slots)
  other = slots[met] else panic("a caption that's met has a place")
  Overlap { number: met + 1, name: texts[met].words.name, frames: shared_frames(slot, other) }
}

// `texts` has each entry's words, as they were measured.
pub fn line_up(rig: Rig, entries: [Entry], texts: [Measured]) -> List<Caption> {
  require texts.size == entries.size
  claim result.size == entries.size and every i, caption in result { caption.number == i + 1 }

  // A caption is flagged as overlapping just if it shares a frame with another, flagged or not.
  claim every i, caption in result {
    (caption.overlap is none) == every j, other in result {
      i == j or are_apart(caption.placement.slot, other.placement.slot)
    }
  }

  // It names the first that it meets, and the frames that they share.
  claim every i, caption in result {
    if caption.overlap is some(overlap) {
      1 <= overlap.number <= result.size
        and overlap.number != i + 1
        and overlap.name == result[overlap.number - 1].words.name
        and caption.placement.slot is some(own)
        and result[overlap.number - 1].placement.slot is some(met)
        and 0 < overlap.frames == min(own.end, met.end) - max(own.start, met.start)
        and every j in 0..overlap.number - 1 { i == j or are_apart(own, result[j].placement.slot) }
    }
  }

  // Each has its own line's screen time and place.
  claim every i, caption in result {
    if Cue.of(entries[i], rig.template) returns cue {
      caption.schedule.frames == cue.frames and caption.placement == cue.placement
    }
  }

  // No frame of the edit has a ready caption and another.
  claim every i, caption in result {
    every j, other in result {
      if caption.is_ready() and i != j { are_apart(caption.placement.slot, other.placement.slot) }
    }
  }

  // A ready caption that has a place plays for exactly its In to its Out.
  claim every caption in result {
    if caption.is_ready() and caption.placement.slot is some(slot) {
      slot.start + caption.schedule.played_frames() == slot.end
    }
  }

  cues = entries.map(entry => Cue.of(entry, rig.template))
  slots = cues.map(cue => cue.placement.slot)
  List.filled_by(
    entries.size,
    index => Caption(
      index + 1,
      rig,
      texts[index],
      cues[index].frames,
      placement: cues[index].placement,
      overlap: overlap_of(index, slots, texts),
    ),
  )
}

// A longer screen time that would clear a caption's time flag, and whether it can be offered.
pub data Advice { time: Text, obstacle: Obstacle? }
pub type Obstacle = caption(number: Int, name: Text) | end_of_day

// This goes by the place that the entry would have once the time was accepted.
pub fn advise(caption: Caption, entry: Entry, rig: Rig, captions: [Caption]) -> Advice? {
  // A time that's offered never makes a caption overlap.
  claim if result is some(advice)
      and advice.obstacle is none
      and with_time(entry, advice.time) returns accepted
      and Cue.of(accepted, rig.template) returns cue {
    every i, other in captions {
      i == caption.number - 1 or are_apart(cue.placement.slot, other.placement.slot)
    }
  }

  // Nor does it end a caption before the Out that was written, or leave it with no place.
  claim if result is some(advice)
      and advice.obstacle is none
      and with_time(entry, advice.time) returns accepted
      and Cue.of(accepted, rig.template) returns cue {
    every out: Int {
      if names(entry.end, out, rig.template.counting()) {
        cue.placement.slot is some(slot) and out <= slot.end
      }
    }
  }

  // A bad timecode gets no advice.
  claim if Cue.of(entry, rig.template) returns cue and cue.placement.fault is not none {
    result is none
  }

  written = Cue.of(entry, rig.template).placement
  if written.fault is not none { return none }
  time = rig.template.rate.in_seconds(try caption.time_needed(rig))
  placement = Cue.of(with_time(entry, time), rig.template).placement
  if placement.fault == :reaches_a_day(:end) { return Advice { time, obstacle: :end_of_day } }
  if written.slot is some(own) and not (placement.slot is some(next) and own.end <= next.end) {
    return none
  }

  slot = placement.slot else return Advice { time, obstacle: none }
  met = first_met(slot, caption.number - 1, captions.map(other => other.placement.slot))
  Advice {
    time,
    obstacle: met.map(at => Obstacle.caption(captions[at].number, captions[at].words.name)),
  }
}
