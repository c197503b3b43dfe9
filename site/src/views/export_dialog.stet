// Offers the pictures and keyframes of the captions that are ready, and says which are left out.
import icons { Icon }
import widgets/dialog
import ../rules/caption { Caption }
import ../rules/delivery { Delivery }
import ../rules/pictures { TooLarge, count_pictures, most_pictures }
import ../state/download
import ../state/project
import ../state/review
import ./caption_list { Status }
import ./progress { Progress }
import ./words { Words }

fn download_json() {
  text = Delivery(project.rig, project.captions).to_json_text()
  Files.download(Files.from_bytes("keyframes.json", "application/json", text.bytes))
}

fn download_csv() {
  text = Delivery(project.rig, project.captions).to_csv_text()
  Files.download(Files.from_bytes("keyframes.csv", "text/csv", text.bytes))
}

pub view ExportDialog(on.close) {
  live flagged = project.captions.filter(caption => not caption.is_ready())
  live ready = project.captions.size - @flagged.size
  live pictures = count_pictures(project.captions)
  live unplaced = project.captions.count(it => it.is_ready() and it.placement.slot is none)
  live rate = project.template.rate
  live long =
    project.captions.filter(it => it.is_ready() and @rate.is_over_a_minute(it.schedule.frames))

  <dialog.Dialog aria-label="Export captions" class="export" on.close={on.close()}>
    <div class="stack">
      if @ready == 0 {
        <h2>"No captions are ready"</h2>
      } else {
        <h2>"Pictures for {@ready.with_noun("caption", "captions")}"</h2>
        <p class="muted">
          "Each gets a folder with a transparent PNG for every frame, which makes {@pictures.with_commas()} pictures. Import them at {@rate.label} frames a second."
          if @unplaced < @ready { " An edit list puts them at their timecodes." }
        </p>
        if @unplaced > 0 {
          <p class="unplaced">
            "{@unplaced.with_noun("ready caption has", "ready captions have")} no place in the edit."
          </p>
        }
        if @pictures > most_pictures {
          <p class="alert danger">{TooLarge { pictures: @pictures }.reason()}</p>
        }
        <h3>"Keyframes for {@ready.with_noun("caption", "captions")}"</h3>
        <p class="muted">
          "JSON has every layer's size, color and keyframes, for a script to read. CSV has a row for each keyframe."
        </p>
      }
      if not project.has_font {
        <p class="alert warning">
          "This browser can't find “{project.template.font}”, so the pictures and widths are for another font."
        </p>
      }
      if not @long.is_empty() {
        <h3 class="warning">
          "{@long.size.with_noun("ready caption runs", "ready captions run")} over a minute"
        </h3>
        <ul class="long">
          for caption in @long key caption.number {
            <li>
              <CaptionLink caption={caption} on.follow={on.close()}/>
              <span>{@rate.in_seconds(caption.schedule.played_frames())}</span>
            </li>
          }
        </ul>
      }
      if not @flagged.is_empty() {
        <h3>"{@flagged.size} flagged, and left out"</h3>
        <ul class="left-out">
          for caption in @flagged key caption.number {
            <li>
              <CaptionLink caption={caption} on.follow={on.close()}/>
              <Status caption={caption}/>
            </li>
          }
        </ul>
      }
      <Progress/>
      <footer class="row">
        <button class="ghost end" on.click={on.close()}>"Close"</button>
        <button disabled={@ready == 0} on.click={download_csv()}>
          <Icon name={icons.download}/>"Download CSV"
        </button>
        <button disabled={@ready == 0} on.click={download_json()}>
          <Icon name={icons.download}/>"Download JSON"
        </button>
        <button
          class="primary"
          autofocus
          disabled={@ready == 0 or @pictures > most_pictures or download.is_running}
          on.click={download.start(project.captions)}
        >
          <Icon name={icons.download}/>"Download pictures"
        </button>
      </footer>
    </div>
  </dialog.Dialog>
}

view CaptionLink(caption: Caption, on.follow) {
  <button
    class="link"
    on.click={
      review.look_at(caption.number)
      on.follow()
    }
  >
    <span>"{caption.number}. "<Words text={caption.words.name}/></span>
  </button>
}
