import widgets/shortcuts
import widgets/tooltips
import ./state/commands
import ./state/editor
import ./state/ruler { CanvasRuler, Ruler }
import ./views/help { Help }
import ./views/stage { Stage }
import ./views/top_bar { TopBar }
import ./views/transport { Transport }
import ./state/project

with Ruler = CanvasRuler {}

view Page() {
  var keys = shortcuts.Listener()

  <div
    class="app dark"
    on.keydown={if @keys.press(event, commands.all) is some(chosen) { commands.run(chosen) }}
    on.focusout={project.leave_field()}
  >
    <TopBar/>
    <main><Stage/></main>
    <Transport playhead={editor.playhead}/>
    if commands.shows_help { <Help/> }
    <tooltips.Tooltips/>
  </div>
}
