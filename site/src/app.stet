import widgets/tooltips
import ./state/commands
import ./state/project
import ./state/ruler { CanvasRuler, Ruler }
import ./views/design { Design }
import ./views/help { Help }
import ./views/top_bar { TopBar }

with Ruler = CanvasRuler {}

view Page() {
  <div class="app dark" on.keydown={commands.press(event)} on.focusout={project.leave_field()}>
    <TopBar/>
    <main><Design/></main>
    if commands.shows_help { <Help/> }
    <tooltips.Tooltips/>
  </div>
}
