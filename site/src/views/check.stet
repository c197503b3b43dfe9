import ../state/review
import ./caption_list { CaptionList }
import ./comparison { Comparison }

pub view Check() {
  <div class="check">
    <CaptionList/>
    <section class="chosen" aria-label="The selected caption">
      if review.caption is some(caption) {
        <Comparison caption={caption}/>
      } else {
        <p class="empty">"Paste a list of names, roles and screen times to make some captions."</p>
      }
    </section>
  </div>
}
