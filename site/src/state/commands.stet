// The keyboard's shortcuts.
import widgets/shortcuts { Command }
import ./drag
import ./project
import ./review

pub type Action = play | previous_frame | next_frame | undo | redo | cancel_drag | help

pub const all: List<Command<Action>> = [
  Command { id: :play, label: "Play or pause", keys: "space" },
  Command { id: :previous_frame, label: "Go back a frame", keys: "left" },
  Command { id: :next_frame, label: "Go on a frame", keys: "right" },
  Command { id: :undo, label: "Undo", keys: "mod+z" },
  Command { id: :redo, label: "Redo", keys: "mod+shift+z" },
  Command { id: :cancel_drag, label: "Cancel a drag", keys: "escape" },
  Command { id: :help, label: "Show this help", keys: "?" },
]

pub var shows_help = false

pub fn close_help() { @shows_help = false }

var listener = shortcuts.Listener()

pub fn press(event: KeyEvent) {
  if is_for_focused_control(event.key) { return }
  if @listener.press(event, all) is some(chosen) { run(chosen) }
}

// A plain button or a tab only selects something, which Enter does too, so there Space still plays.
fn is_for_focused_control(pressed: Str) -> Bool {
  controls = match pressed {
    " " => "input:not([type=range]), button:not(.plain):not([role=tab])"
    "ArrowLeft" | "ArrowRight" => "input, [role=tab]"
    else => return false
  }

  not Window.find(":is({controls}):focus", "id").is_empty()
}

pub fn run(chosen: Action) {
  match chosen {
    :play => review.toggle_playing()
    :previous_frame => review.step(-1)
    :next_frame => review.step(1)
    :undo => project.undo()
    :redo => project.redo()
    :cancel_drag => drag.cancel()
    :help => @shows_help = true
  }
}
