// A run of changes to one part's length. Each starts again from the template that the run began
// with, so that rounding doesn't build up.
import ./template { Template }

pub type LengthRun { origin: Template }

pub fn LengthRun.new(origin: Template) -> LengthRun { LengthRun { origin } }

// This goes on with the run if it can, and otherwise begins another.
pub fn LengthRun.resize(edit self, edit template: Template, index: Int, frames: Int) {
  origin = if @leads_to(template, index) { @origin } else { template }
  resized = with_length(origin, index, frames)

  // An entry that changes nothing doesn't end a run on another part.
  if resized != template { (@origin, template) = (origin, resized) }
}

// Whether this part's length is all that has changed since the run began.
fn LengthRun.leads_to(self, template: Template, index: Int) -> Bool {
  @origin.parts.size == template.parts.size
    and with_length(@origin, index, template.parts[index].frames) == template
}

fn with_length(take template: Template, index: Int, frames: Int) -> Template {
  template.resize_part(index, frames)
  template
}
