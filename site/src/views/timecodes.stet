// A caption's In over its Out, for a table.
import ../rules/cue { Slot }
import ../rules/entry { Entry }
import ../state/project

// Without a place, they're shown as they were written.
pub view Timecodes(entry: Entry, slot: Slot?) {
  counting = project.template.counting()

  <div class="timecodes">
    <span>{slot.map(it => counting.write(it.start)) else entry.start}</span>
    <span>{slot.map(it => counting.write(it.end)) else entry.end}</span>
  </div>
}
