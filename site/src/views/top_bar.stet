import icons { Icon }
import widgets/tabs
import ../state/commands
import ../state/project
import ../state/review { Screen }
import ./export_dialog { ExportDialog }
import ./icon_button { IconButton }
import ./progress { Progress }
import ./project_buttons { ProjectButtons }

pub view TopBar() {
  var is_exporting = false
  live flagged = project.captions.count(caption => not caption.is_ready())

  <header>
    <h1 aria-label="Stretchable Titles">
      <img src="/icon.svg" alt="" width="24" height="24"/>
      <span class="wide-only">"Stretchable Titles"</span>
    </h1>
    <tabs.Tabs
      id="screens"
      aria-label="Screens"
      items={Screen.all}
      selected={review.screen}
      on.select={review.open(value)}
    >
      view label(screen) {
        <span>{screen.label}</span>
        if screen == :check and @flagged > 0 {
          <span class="badge danger">"{@flagged} flagged"</span>
        }
      }
    </tabs.Tabs>
    <div class="tools">
      <IconButton
        icon={icons.undo_2}
        label="Undo"
        disabled={not project.can_undo}
        on.click={project.undo()}
      />
      <IconButton
        icon={icons.redo_2}
        label="Redo"
        disabled={not project.can_redo}
        on.click={project.redo()}
      />
      <IconButton icon={icons.circle_question_mark} label="Help" on.click={commands.run(:help)}/>
      <ProjectButtons/>
      <button on.click={review.open_paste("")}>
        <Icon name={icons.clipboard_paste}/>"Paste list"
      </button>
      <button class="primary" on.click={@is_exporting = true}>
        <Icon name={icons.download}/>"Export"
      </button>
    </div>
  </header>
  if @is_exporting { <ExportDialog on.close={@is_exporting = false}/> } else { <Progress/> }
}
