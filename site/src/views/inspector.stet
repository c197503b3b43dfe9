import ../state/editor
import ./layer_panel { LayerPanel }

pub view Inspector() {
  <aside aria-label="Inspector">
    if editor.layer is some(layer) {
      <LayerPanel layer={layer} key={layer.id}/>
    } else {
      <p class="empty">"There are no layers yet."</p>
    }
  </aside>
}
