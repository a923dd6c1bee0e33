// The keyboard shortcuts. They're letters, so that Space and the arrows still work the controls.
import browser
import widgets/shortcuts { Command }
import ./help
import ./player
import ./project
import ./timecode { tenths_per_second }
import ./workbench

pub type Action =
  | play
  | back
  | forward
  | mark
  | mark_scene
  | next_event
  | previous_event
  | undo
  | redo
  | help

pub const commands: List<Command<Action>> = [
  Command { id: :play, label: "Play or pause", keys: "k" },
  Command { id: :back, label: "Back a second", keys: "j" },
  Command { id: :forward, label: "Forward a second", keys: "l" },
  Command { id: :mark, label: "Mark an event", keys: "m" },
  Command { id: :mark_scene, label: "Mark a scene change", keys: "s" },
  Command { id: :next_event, label: "Next event", keys: "n" },
  Command { id: :previous_event, label: "Previous event", keys: "p" },
  Command { id: :undo, label: "Undo", keys: "mod+z" },
  Command { id: :redo, label: "Redo", keys: "mod+shift+z" },
  Command { id: :help, label: "Help", keys: "?" },
]

var listener = shortcuts.Listener()

// The listener would leave these keys to the browser in a text field. But the browser keeps one
// history for the whole page, and would take back typing in some other field. Ctrl+Y is its other
// key for Redo.
pub fn undo_or_redo(key: KeyEvent) -> Action? {
  keys = try shortcuts.keys_of(key)
  if key.ctrl and keys == "mod+y" { return :redo }
  commands.first_where(command => command.id is :undo | :redo and command.keys == keys)?.id
}

// The browser's own Undo can still be had in a dialog, or from its menus.
pub fn keep_undo_at_cursor(change: TextEvent) {
  if not change.input_type.starts_with("history") { return }
  field = browser.event_of(change.handle)?.target?.as<Element>() else return
  if not field.matches(":focus") { change.prevent_default() }
}

pub fn handle_key(key: KeyEvent) {
  chosen = undo_or_redo(key) else @listener.press(key, commands) else return
  key.prevent_default()
  match chosen {
    :play => player.play_or_pause()
    :back => player.seek(player.running_time - tenths_per_second)
    :forward => player.seek(player.running_time + tenths_per_second)
    :mark => workbench.mark_event()
    :mark_scene => workbench.mark_scene_change()
    :next_event => step_through_story(1)
    :previous_event => step_through_story(-1)
    :undo => project.undo_change()
    :redo => project.redo_change()
    :help => help.open()
  }
}

fn step_through_story(step: Int) {
  entries = project.plan.entries
  position = entries.find_where(entry => project.is_selected(entry.event.id)) else return
  player.visit(entries.get(position + step) else return)
}
