// What to do, for someone who has just arrived. It shows only where there's room beside the stage.
import ../state/project
import ../state/review

pub view Steps() {
  live ready = project.captions.count(caption => caption.is_ready())

  <div class="steps">
    <h2>"Animate one caption."<br/>"Get them all."</h2>
    <ol>
      <li>
        "Mark the parts below as "
        <b class="kind-fixed">"fixed"</b>", "
        <b class="kind-stretch">"stretchable"</b>
        " or "
        <b class="kind-repeat">"repeating"</b>"."
      </li>
      <li>"Paste your names, roles and screen times."</li>
      <li>"Check any that are flagged, and export the rest."</li>
    </ol>
    <button on.click={review.open(:wall)}>"Watch them all"</button>
    <small>"{@ready} of {project.captions.size} ready"</small>
  </div>
}
