// The work that's open. Every change comes through here, to be measured, saved and made undoable.
import json { Json }
import storage
import extra/undo { History }
import ../rules/geometry { place_layers }
import ../rules/presets
import ../rules/rig { Rig }
import ../rules/template { Template }
import ./ruler { Widths }

data Project { template: Template }
Project is Json

fn Project.measure(self, known: Widths) -> Widths {
  known.covering(@template.font, [@template.sample])
}

live saved = storage.slot(
  "titles",
  Project { template: presets.newsroom() },
  on.outside_change: follow_other_tab(),
)

// This is the same as what's saved, except during a drag.
var current = @saved.value
var widths = @current.measure(Widths())
var history = History<Project>.new(max_steps: 200)

// The field that made the latest change. Its next one joins the same step of the history.
var last_field: Text? = none

pub live template = @current.template
pub live rig = Rig(@template)
pub live sample_places = place_layers(@template, @widths.of(@template.sample))
pub live can_undo = @history.can_undo()
pub live can_redo = @history.can_redo()

fn show(take project: Project) {
  @widths = project.measure(@widths)
  @current = project
}

fn keep(take project: Project) {
  @saved.set(project)
  show(project)
}

fn follow_other_tab() {
  @history.clear()
  @last_field = none
  show(@saved.value)
}

fn change(field: Str?, make_change: fn(edit Project)) {
  var next = @current
  make_change(edit next)
  if next == @current { return }
  if field is none or field != @last_field { @history.record(@current) }
  @last_field = field
  keep(next)
}

pub fn change_template(make_change: fn(edit Template), field: Str? = none) {
  change(field, project => make_change(edit project.template))
}

pub fn leave_field() { @last_field = none }

pub fn undo() {
  var project = @current
  if @history.undo(edit project) { keep(project) }
  @last_field = none
}

pub fn redo() {
  var project = @current
  if @history.redo(edit project) { keep(project) }
  @last_field = none
}
