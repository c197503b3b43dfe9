import widgets/tooltips
import ./state/editor
import ./state/ruler { CanvasRuler, Ruler }
import ./views/stage { Stage }
import ./views/transport { Transport }

with Ruler = CanvasRuler {}

view Page() {
  <div class="app dark">
    <Transport playhead={editor.playhead}/>
    <main><Stage/></main>
    <tooltips.Tooltips/>
  </div>
}
