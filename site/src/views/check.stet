import ../state/project
import ../state/review
import ./caption_list { CaptionList }
import ./comparison { Comparison }
import ./entry_editor { EntryFields, Verdict }

pub view Check() {
  <div class="check" class.timed={project.has_timecodes}>
    <CaptionList key={review.lists_taken}/>
    <section class="chosen" aria-label="The selected caption">
      if review.caption is some(caption) {
        <EntryFields caption={caption} key={caption.number}/>
        <Verdict caption={caption}/>
        <Comparison caption={caption}/>
      } else {
        <p class="empty">"Paste a list of names, roles and screen times to make some captions."</p>
      }
    </section>
  </div>
}
