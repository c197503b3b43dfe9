// Offers the keyframes of the captions that are ready, and says which are left out.
import icons { Icon }
import widgets/dialog
import ../rules/delivery { Delivery }
import ../state/project
import ../state/review
import ./caption_list { Status }

fn download_json() {
  text = Delivery(project.rig, project.captions).to_json_text()
  Files.download(Files.from_bytes("keyframes.json", "application/json", text.bytes))
}

fn download_csv() {
  text = Delivery(project.rig, project.captions).to_csv_text()
  Files.download(Files.from_bytes("keyframes.csv", "text/csv", text.bytes))
}

pub view ExportDialog(on.close) {
  live flagged = project.captions.filter(caption => not caption.is_ready())
  live ready = project.captions.size - @flagged.size

  <dialog.Dialog aria-label="Export keyframes" on.close={on.close()}>
    <div class="stack">
      <h2>
        if @ready == 0 {
          "No captions are ready"
        } else {
          "Keyframes for {@ready.with_noun("caption", "captions")}"
        }
      </h2>
      <p class="muted">
        "JSON has every layer's size, color and keyframes, for a script to read. CSV has a row for each keyframe."
      </p>
      if not project.has_font {
        <p class="alert warning">
          "This browser can't find “{project.template.font}”, so the widths are for another font."
        </p>
      }
      if not @flagged.is_empty() {
        <h3>"{@flagged.size} flagged, and left out"</h3>
        <ul class="left-out">
          for caption in @flagged key caption.number {
            <li>
              <button
                class="link"
                on.click={
                  review.look_at(caption.number)
                  on.close()
                }
              >
                "{caption.number}. {caption.words.name}"
              </button>
              <Status caption={caption}/>
            </li>
          }
        </ul>
      }
      <footer class="row">
        <button class="ghost end" on.click={on.close()}>"Close"</button>
        <button disabled={@ready == 0} on.click={download_csv()}>
          <Icon name={icons.download}/>"Download CSV"
        </button>
        <button class="primary" autofocus disabled={@ready == 0} on.click={download_json()}>
          <Icon name={icons.download}/>"Download JSON"
        </button>
      </footer>
    </div>
  </dialog.Dialog>
}
