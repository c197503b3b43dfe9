// Which screen is open, and which captions are being looked at.
import ../rules/caption { Caption }
import ./editor
import ./project

pub table Screen | label: Str {
  design         | "Design"
  check          | "Check"
}

pub table Filter | label: Str {
  everything     | "All"
  flagged        | "Flagged"
  ready          | "Ready"
}

pub fn Filter.admits(self, caption: Caption) -> Bool {
  self == :everything or caption.is_ready() == (self == :ready)
}

pub var screen = Screen.design
pub var filter = Filter.everything
pub live listed = project.captions.filter(caption => @filter.admits(caption))

pub fn open(chosen: Screen) {
  editor.playhead.pause()
  @screen = chosen
}

pub fn set_filter(chosen: Filter) { @filter = chosen }
