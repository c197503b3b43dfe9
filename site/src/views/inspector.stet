import widgets/tabs
import ../state/editor { Subject }
import ./layer_panel { LayerPanel }
import ./part_panel { PartPanel }
import ./template_panel { TemplatePanel }

pub view Inspector() {
  <aside aria-label="Inspector">
    <tabs.Tabs
      id="inspector"
      aria-label="Settings"
      items={Subject.all}
      selected={editor.subject}
      on.select={editor.inspect(value)}
    >
      view label(subject) { {subject.label} }
    </tabs.Tabs>
    <tabs.Panel id="inspector">
      match editor.subject {
        :layer => if editor.layer is some(layer) {
          <LayerPanel layer={layer} key={layer.id}/>
        } else {
          <p class="empty">"There are no layers yet."</p>
        }
        :part => <PartPanel index={editor.part_index} key={editor.part_index}/>
        :template => <TemplatePanel/>
      }
    </tabs.Panel>
  </aside>
}
