import widgets/tabs
import widgets/toasts
import widgets/tooltips
import ./state/commands
import ./state/painter { CanvasPainter, Painter }
import ./state/project
import ./state/review
import ./state/ruler { CanvasRuler, Ruler }
import ./views/check { Check }
import ./views/design { Design }
import ./views/help { Help }
import ./views/paste_dialog { PasteDialog }
import ./views/top_bar { TopBar }
import ./views/wall { Wall }

with Ruler = CanvasRuler {}
with Painter = CanvasPainter {}

// Text that's pasted outside any field is taken for a list.
fn offer_list(event: TextEvent) {
  if not event.in_text_field and not event.text.is_blank() { review.open_paste(event.text) }
}

task warn_of_unreadable_work {
  run while project.is_saved_work_unreadable

  toasts.show(
    "The work that was saved in this browser can't be read, so this is the example. Open your project's file if you have one.",
    kind: :error,
    duration: 0s,
  )
}

view Page() {
  <div
    class="app dark"
    on.keydown={commands.press(event)}
    on.paste={offer_list(event)}
    on.focusout={project.leave_field()}
  >
    <TopBar/>
    <main>
      <tabs.Panel id="screens" class="screen">
        match review.screen {
          :design => <Design/>
          :check => <Check/>
          :wall => <Wall/>
        }
      </tabs.Panel>
    </main>
    if commands.shows_help { <Help/> }
    if review.pasted is some(text) { <PasteDialog pasted={text}/> }
    <toasts.ToastList/>
    <tooltips.Tooltips/>
  </div>
}
