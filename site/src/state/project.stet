// The work that's open. Every change comes through here, to be measured, saved and made undoable.
import json { Json }
import storage
import extra/undo { History }
import ../rules/entry { Entry }
import ../rules/geometry { footprints_of, tie_box }
import ../rules/layer { Tie }
import ../rules/lineup { line_up }
import ../rules/presets
import ../rules/resizing { LengthRun }
import ../rules/rig { Rig }
import ../rules/template { Template }
import ./ruler { Widths }

data Project { template: Template, entries: List<Entry> }
Project is Json

fn Project.measure(self, known: Widths) -> Widths {
  known.covering(@template.font, [@template.sample] + @entries.map(entry => entry.words()))
}

live saved = storage.slot(
  "titles",
  Project { template: presets.newsroom(), entries: presets.example_list() },
  on.outside_change: follow_other_tab(),
)

// This is the same as what's saved, except during a drag.
var current = @saved.value
var widths = @current.measure(Widths())
var history = History<Project>.new(max_steps: 200)

// The field that made the latest change. Its next one joins the same step of the history.
var last_field: Text? = none

// This isn't saved, and Undo doesn't take it back.
var length_run = LengthRun(@current.template)

// All that a drag can change, as it was at the press.
data Snapshot { project: Project, length_run: LengthRun }

var before_drag: Snapshot? = none

pub live template = @current.template
pub live rig = Rig(@template)
pub live sample_footprints = footprints_of(@template, @widths.of(@template.sample))
pub live saved_template = @saved.value.template
pub live is_saved_work_unreadable = @saved.is_unreadable
pub live has_font = @widths.has_font
pub live can_undo = @history.can_undo()
pub live can_redo = @history.can_redo()

pub live entries = @current.entries
pub live has_timecodes = @entries.any(entry => entry.has_timecodes())

pub live captions = line_up(@rig, @entries, @entries.map(entry => @widths.of(entry.words())))

fn show(take project: Project) {
  @widths = project.measure(@widths)
  @current = project
}

fn keep(take project: Project) {
  @saved.set(project)
  show(project)
}

fn follow_other_tab() {
  cancel_drag()
  @history.clear()
  @last_field = none
  show(@saved.value)
}

fn change(field: Str?, make_change: fn(edit Project)) {
  cancel_drag()
  var next = @current
  make_change(edit next)
  commit(@current, next, field)
}

fn commit(before: Project, take after: Project, field: Str?) {
  if after == before { return }
  if field is none or field != @last_field { @history.record(before) }
  @last_field = field
  keep(after)
}

pub fn change_template(make_change: fn(edit Template), field: Str? = none) {
  change(field, project => make_change(edit project.template))
}

pub fn change_entries(make_change: fn(edit List<Entry>), field: Str? = none) {
  change(field, project => make_change(edit project.entries))
}

pub fn tie_width(id: Int, tie: Tie) {
  change_template(it => tie_box(edit it, id, tie, @widths.of(it.sample)))
}

// This is an edit to pass to `change_template` or `preview_drag`.
pub fn resize_part(edit template: Template, index: Int, frames: Int) {
  @length_run.resize(edit template, index, frames)
}

pub fn as_json() -> Text { json.encode(@current) }

// Returns false, and changes nothing, if the text isn't a project.
pub fn load(text: Str) -> Bool {
  loaded = json.try_decode<Project>(text) else return false
  if not loaded.template.is_sound() { return false }
  change(none, project => project = copy loaded)
  true
}

pub fn begin_drag() {
  cancel_drag()
  @before_drag = Snapshot { project: @current, length_run: @length_run }
}

// Each move starts again from the template as it was, so rounding doesn't build up.
pub fn preview_drag(make_change: fn(edit Template)) {
  before = @before_drag else return
  var project = before.project
  @length_run = before.length_run
  make_change(edit project.template)
  show(project)
}

pub fn finish_drag() {
  if @before_drag.take() is some(before) { commit(before.project, @current, none) }
}

pub fn cancel_drag() {
  before = @before_drag.take() else return
  @length_run = before.length_run
  show(before.project)
}

pub fn leave_field() { @last_field = none }

pub fn undo() {
  cancel_drag()
  var project = @current
  if @history.undo(edit project) { keep(project) }
  @last_field = none
}

pub fn redo() {
  cancel_drag()
  var project = @current
  if @history.redo(edit project) { keep(project) }
  @last_field = none
}
