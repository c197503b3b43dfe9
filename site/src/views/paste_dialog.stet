// Takes a list, by pasting or from a file.
import icons { Icon }
import uploads
import widgets/dialog
import ../rules/cue { Cue }
import ../rules/direction { Direction }
import ../rules/entry { Entry }
import ../rules/header { Header }
import ../rules/roster { Roster, read_list }
import ../state/project
import ../state/review
import ./list_preview { ListPreview }

type Reading = readable(Roster) | unreadable(line: Int)

fn try_reading(text: Str) -> Reading {
  found = read_list(text) catch error { return :unreadable(error.line) }
  :readable(found)
}

pub view PasteDialog(pasted: Text) {
  var text = pasted
  var is_file_unreadable = false
  live reading = try_reading(@text)
  live entries: List<Entry> = if @reading is :readable(found) { found.entries } else { [] }
  live times = @entries.map(entry => Cue.of(entry, project.template).frames)
  live long = @times.count(frames => project.template.rate.is_over_a_minute(frames))

  action open_file(file: File) {
    restart if running

    contents = await Files.read_text(file)
    @is_file_unreadable = contents is none
    if contents is some(list) { @text = list }
  }

  <dialog.AlertDialog aria-label="Paste a list" class="paste" on.close={review.close_paste()}>
    <uploads.DropZone class="stack contents" on.files={for file in value { open_file(file) }}>
      <h2>"Paste a list"</h2>
      <div class="sides">
        <div class="stack">
          <p class="muted">
            "Give each caption a line with a name, a role and a screen time. Cells from a spreadsheet work too. A time can be 4.5, 110f or 00:00:04:10. Columns headed In and Out give a place in the edit."
          </p>
          // A spreadsheet copies a picture with its cells, which the drop zone would take for a
          // file.
          <textarea
            aria-label="List"
            class.wrapped={@text.lines().any(line => Direction.of(line) == :rtl)}
            autofocus
            spellcheck="false"
            placeholder="Ingrid Solberg, Harbor pilot, 4.5"
            value={edit @text}
            on.input={@is_file_unreadable = false}
            on.paste={event.stop_propagation()}
          ></textarea>
          <p class="found" role="status">
            if @is_file_unreadable {
              <span class="danger">
                "That file isn't UTF-8 text. Copy its cells, and paste them here."
              </span>
            } else if @reading is :unreadable(line) {
              <span class="danger">"Line {line} can't be read. Check its quotation marks."</span>
            } else {
              {summary(@times)}
            }
            if @long > 0 {
              " "
              <span class="warning">
                "{@long.with_noun("caption runs", "captions run")} over a minute."
              </span>
            }
          </p>
          <div class="sources" role="status">
            if @reading is :readable(found) and found.header is some(header) {
              <Sources header={header}/>
            }
          </div>
        </div>
        if @entries.is_empty() {
          <p class="empty wide-only">"Your captions will show here."</p>
        } else {
          <ListPreview entries={@entries}/>
        }
      </div>
      <footer class="row">
        <uploads.FileButton
          class="ghost"
          accept=".csv,.tsv,.txt"
          multiple={false}
          on.files={for file in value { open_file(file) }}
        >
          <Icon name={icons.file_up}/>"Open a file"
        </uploads.FileButton>
        <button class="ghost end" on.click={review.close_paste()}>"Cancel"</button>
        <button
          disabled={@entries.is_empty()}
          on.click={review.take_list(@entries, keeps_old: true)}
        >
          "Add to the list"
        </button>
        <button
          class="primary"
          disabled={@entries.is_empty()}
          on.click={review.take_list(@entries)}
        >
          "Replace the list"
        </button>
      </footer>
    </uploads.DropZone>
  </dialog.AlertDialog>
}

view Sources(header: Header) {
  columns = header.columns
  ignored = header.ignored().map(index => header.label(index))

  <ul>
    if columns.name is some(name) {
      <li>"The name comes from {header.label(name)}."</li>
    } else {
      <li class="warning">"Found no name column."</li>
    }
    if columns.role is some(role) {
      <li>"The role comes from {header.label(role)}."</li>
    } else {
      <li class="warning">"Found no role column."</li>
    }
    if columns.time is some(time) {
      unit = if header.counts_frames { ", in frames" } else { "" }
      <li>"The screen time comes from {header.label(time)}{unit}."</li>
    } else if columns.start is not none and columns.end is not none {
      <li>"The screen time is Out minus In."</li>
    } else {
      <li class="warning">"Found no screen time column."</li>
    }
    if columns.start is some(start) { <li>"The In comes from {header.label(start)}."</li> }
    if columns.end is some(end) { <li>"The Out comes from {header.label(end)}."</li> }
    if not ignored.is_empty() { <li>"Ignored: {ignored.join(", ")}."</li> }
  </ul>
  if not ignored.is_empty() {
    <p class="muted">
      "To use an ignored column, retype its heading above as Name, Role, Screen time, In or Out."
    </p>
  }
}

fn summary(times: [Int?]) -> Text {
  if times.is_empty() { return "Paste above, or drop a CSV file here." }
  found = "Found {times.size.with_noun("caption", "captions")}"
  untimed = times.count(frames => frames is none)
  if untimed == 0 {
    "{found}."
  } else {
    "{found}, {untimed} without a screen time that can be read."
  }
}
