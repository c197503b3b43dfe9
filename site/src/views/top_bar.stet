import icons { Icon }
import ../state/commands
import ../state/project
import ./icon_button { IconButton }

pub view TopBar() {
  <header>
    <h1><img src="/icon.svg" alt="" width="24" height="24"/>"Stretchable Titles"</h1>
    <div class="tools">
      <IconButton
        icon={icons.undo_2}
        label="Undo"
        disabled={not project.can_undo}
        on.click={project.undo()}
      />
      <IconButton
        icon={icons.redo_2}
        label="Redo"
        disabled={not project.can_redo}
        on.click={project.redo()}
      />
      <IconButton icon={icons.circle_question_mark} label="Help" on.click={commands.run(:help)}/>
    </div>
  </header>
}
