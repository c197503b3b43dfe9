// How far the pictures have got.
import ../state/download

pub view Progress() {
  if download.is_running {
    <div class="making">
      <span>"Picture {download.done.with_commas()} of {download.total.with_commas()}"</span>
      <progress aria-label="Pictures made" value={download.done} max={download.total}></progress>
      <button on.click={download.cancel()}>"Cancel download"</button>
    </div>
  }
}
