// The template's parts, and under them its layers and their keyframes.
import icons { Icon }
import extra/sortable { Sortable }
import widgets/menus
import ../rules/layer { Content }
import ../rules/splitting { can_split }
import ../rules/template { Part }
import ../state/drag { percent }
import ../state/editor
import ../state/project
import ./kind_icon { KindIcon }
import ./layer_rows { Lane, LayerRows }
import ./transport { Transport }

pub view Timeline() {
  <section class="timeline" aria-label="Timeline">
    <Toolbar/>
    <div class="rows">
      <div class="pinned">
        <div class="timeline-row"><span></span><Ruler/></div>
        <div class="timeline-row">
          <span class="heading">"Parts"</span>
          <Lane class="parts">
            for index, part in project.template.parts key index {
              <PartBlock index={index} part={part}/>
            }
          </Lane>
        </div>
      </div>
      <Sortable
        items={project.template.layers}
        id={layer => layer.id}
        name={layer => layer.name}
        label="Layers"
        class="layers"
        by_handle_only
        on.move={project.change_template(it => value.apply(edit it.layers, layer => layer.id))}
      >
        view row(layer) { <LayerRows layer={layer}/> }
      </Sortable>
      if project.template.layers.is_empty() {
        <p class="empty">"Add a layer for the name to begin."</p>
      }
    </div>
  </section>
}

view Toolbar() {
  <div class="toolbar">
    <Transport playhead={editor.playhead}/>
    <button
      class="ghost split-part"
      disabled={not can_split(project.template, editor.playhead.frame)}
      on.click={editor.split_at_playhead()}
    >
      <Icon name={icons.scissors}/>"Split part here"
    </button>
    <menus.Menu class="ghost">
      view label() { <Icon name={icons.plus}/>"Add layer" }
      for content in Content.all {
        <menus.MenuItem on.click={editor.add_layer(content)}>{content.label}</menus.MenuItem>
      }
    </menus.Menu>
  </div>
}

view Ruler() {
  live frames = project.template.frames()
  live step =
    [1, 2, 5, 10, 25, 50, 100].first_where(it => @frames / it <= 12) else (@frames / 1000 + 1) * 100

  <Lane class="ruler">
    for frame in 0..=@frames by @step { <span style.left="{percent(frame)}%">"{frame}"</span> }
  </Lane>
}

view PartBlock(index: Int, part: Part) {
  live start = project.template.start_of(index)

  <button
    class="plain part kind-{part.kind.name}"
    style.left="{percent(@start)}%"
    style.width="{percent(part.frames)}%"
    aria-label="{part.name}, {part.kind.label}, {part.frames.with_noun("frame", "frames")}"
    aria-pressed={editor.subject == :part and editor.part_index == index}
    on.pointerdown={event.stop_propagation()}
    on.click={editor.select_part(index)}
  >
    <b><KindIcon kind={part.kind}/><span>{part.name}</span></b>
    <small>"{part.kind.label} · {part.frames} f"</small>
  </button>
  <div
    class="part-end"
    data-part={index}
    style.left="{percent(@start + part.frames)}%"
    on.pointerdown={
      editor.select_part(index)
      drag.hold(:part_end(index), event)
    }
  ></div>
}
