// Which screen is open, and which captions are being looked at.
import ../rules/caption { Caption }
import ../rules/entry { Entry }
import ./editor
import ./player { player }
import ./project

pub table Screen | label: Str {
  design         | "Design"
  check          | "Check"
  wall           | "Wall"
}

pub table Filter | label: Str {
  everything     | "All"
  flagged        | "Flagged"
  ready          | "Ready"
}

pub fn Filter.admits(self, caption: Caption) -> Bool {
  self == :everything or caption.is_ready() == (self == :ready)
}

pub var screen = Screen.design
pub var filter = Filter.everything
pub live listed = project.captions.filter(caption => @filter.admits(caption))

var chosen_number = 1
pub live caption: Caption? = project.captions.get(@chosen_number - 1) else project.captions.last()
live frames = @caption?.schedule.played_frames() else 0
pub live playhead = player(@frames, project.template.rate.per_second(), first_shown: @frames / 2)

pub live source_frame =
  @caption.map(it => project.rig.source_frame(it.schedule.spans, @playhead.frame)) else 0

pub live longest = project.captions.map(it => it.schedule.played_frames()).max() else 1

pub live wall_playhead =
  player(@longest, project.template.rate.per_second(), first_shown: project.template.frames() / 2)

// A caption opens halfway through, where its words can be seen.
pub fn select(number: Int) {
  @chosen_number = number
  if not @playhead.is_playing { @playhead.go_to(@frames / 2) }
}

// These two act on the playhead of the screen that's open.
pub fn toggle_playing() {
  match @screen {
    :design => editor.playhead.toggle()
    :check => @playhead.toggle()
    :wall => @wall_playhead.toggle()
  }
}

pub fn step(distance: Int) {
  match @screen {
    :design => editor.playhead.step(distance)
    :check => @playhead.step(distance)
    :wall => @wall_playhead.step(distance)
  }
}

pub fn open(chosen: Screen) {
  editor.playhead.pause()
  @playhead.pause()
  @wall_playhead.pause()
  @screen = chosen
  if chosen == :wall and not Window.matches_media("(prefers-reduced-motion: reduce)") {
    @wall_playhead.go_to(0)
    @wall_playhead.toggle()
  }
}

pub fn look_at(number: Int) {
  open(:check)
  select(number)
}

pub fn set_filter(chosen: Filter) { @filter = chosen }

// The text that the dialog for a new list opened with, while it's open.
pub var pasted: Text? = none

// The table starts over with each list, so that an old search doesn't hide the new captions.
pub var lists_taken = 0

pub fn open_paste(text: Str) { @pasted = text }
pub fn close_paste() { @pasted = none }

pub fn take_list(entries: List<Entry>, keeps_old: Bool = false) {
  kept: List<Entry> = if keeps_old { project.entries } else { [] }
  project.change_entries(it => it = kept + entries)
  @pasted = none
  @lists_taken += 1
  @filter = :everything
  look_at(kept.size + 1)
}
