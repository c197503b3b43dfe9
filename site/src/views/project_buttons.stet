// Opens and saves the whole project as a file, and swaps its template for a preset.
import icons { Icon }
import uploads
import widgets/menus
import widgets/toasts
import ../rules/presets { Preset }
import ../state/editor
import ../state/project
import ./icon_button { IconButton }

action open_project(file: File) {
  restart if running

  text = await Files.read_text(file)
  if project.load(text else "") {
    toasts.show("Opened {Files.name(file)}.")
  } else {
    toasts.show("That isn't a project that this page saved.", kind: :error)
  }
}

fn save_project() {
  Files.download(
    Files.from_bytes("titles-project.json", "application/json", project.as_json().bytes)
  )
}

fn start_from(preset: Preset) {
  editor.start_from(preset)
  toasts.show("The template was replaced. Undo brings yours back.")
}

pub view ProjectButtons() {
  <uploads.FileButton
    class="ghost icon"
    aria-label="Open a project"
    data-tip="Open a project"
    accept=".json"
    multiple={false}
    on.files={for file in value { open_project(file) }}
  >
    <Icon name={icons.folder_open}/>
  </uploads.FileButton>
  <IconButton icon={icons.save} label="Save the project as a file" on.click={save_project()}/>
  <menus.Menu class="ghost">
    view label() { "Presets"<Icon name={icons.chevron_down}/> }
    for preset in Preset.all {
      <menus.MenuItem on.click={start_from(preset)}>{preset.label}</menus.MenuItem>
    }
  </menus.Menu>
}
