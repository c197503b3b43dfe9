import widgets/dialog
import widgets/shortcuts
import ../rules/template { Kind }
import ../state/commands

pub view Help() {
  <dialog.Dialog aria-label="How it works" on.close={commands.close_help()}>
    <div class="stack">
      <h2>"How it works"</h2>
      <p>
        "Animate one caption, and mark each part of its timeline. Every line of your list then gets that animation, fitted to its own words and screen time."
      </p>
      for kind in Kind.all {
        <p class="kind-{kind.name}">
          <b style.color="var(--kind)">"{kind.label}. "</b>{kind.meaning}
        </p>
      }
      <p>
        "A caption is flagged if it's too wide, if its words don't keep still for long enough to read, or if its timecodes are wrong or overlap another's. Flagged captions aren't exported."
      </p>
      <shortcuts.Sheet commands={commands.all}/>
      <button on.click={commands.close_help()}>"Close"</button>
    </div>
  </dialog.Dialog>
}
