import widgets/tabs
import widgets/tooltips
import ./state/commands
import ./state/project
import ./state/review
import ./state/ruler { CanvasRuler, Ruler }
import ./views/check { Check }
import ./views/design { Design }
import ./views/help { Help }
import ./views/top_bar { TopBar }

with Ruler = CanvasRuler {}

view Page() {
  <div class="app dark" on.keydown={commands.press(event)} on.focusout={project.leave_field()}>
    <TopBar/>
    <main>
      <tabs.Panel id="screens" class="screen">
        match review.screen {
          :design => <Design/>
          :check => <Check/>
        }
      </tabs.Panel>
    </main>
    if commands.shows_help { <Help/> }
    <tooltips.Tooltips/>
  </div>
}
