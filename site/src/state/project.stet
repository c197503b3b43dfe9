// The work that's open. Every change comes through here, and its texts are measured as it does.
import ../rules/presets
import ../rules/rig { Rig }
import ../rules/geometry { place_layers }
import ../rules/template { Template }
import ./ruler { Widths }

data Project { template: Template }

fn Project.measure(self, known: Widths) -> Widths {
  known.covering(@template.font, [@template.sample])
}

var current = Project { template: presets.newsroom() }
var widths = @current.measure(Widths())

pub live template = @current.template
pub live rig = Rig(@template)
pub live sample_places = place_layers(@template, @widths.of(@template.sample))

fn show(take project: Project) {
  @widths = project.measure(@widths)
  @current = project
}

pub fn change_template(make_change: fn(edit Template)) {
  var next = @current
  make_change(edit next.template)
  show(next)
}
