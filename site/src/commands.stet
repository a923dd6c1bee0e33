// The keyboard shortcuts. They're letters, so that Space and the arrows still work the controls.
import widgets/shortcuts { Command }
import ./edits { Direction }
import ./help
import ./player
import ./project
import ./timecode { tenths_per_second }
import ./workbench

pub type Action =
  | play
  | back
  | forward
  | mark
  | mark_scene
  | next_event
  | previous_event
  | history(Direction)
  | help

pub const commands: List<Command<Action>> = [
  Command { id: :play, label: "Play or pause", keys: "k" },
  Command { id: :back, label: "Back a second", keys: "j" },
  Command { id: :forward, label: "Forward a second", keys: "l" },
  Command { id: :mark, label: "Mark an event", keys: "m" },
  Command { id: :mark_scene, label: "Mark a scene change", keys: "s" },
  Command { id: :next_event, label: "Next event", keys: "n" },
  Command { id: :previous_event, label: "Previous event", keys: "p" },
  Command { id: :history(:undo), label: "Undo", keys: edits.undo_keys },
  Command { id: :history(:redo), label: "Redo", keys: edits.redo_keys },
  Command { id: :help, label: "Help", keys: "?" },
]

var listener = shortcuts.Listener()

pub fn handle_key(key: KeyEvent) {
  // The listener would leave Undo and Redo to the browser in a text field.
  command = edits.direction_of(key).map(it => Action.history(it))
    else @listener.press(key, commands)
    else return
  key.prevent_default()
  match command {
    :play => player.play_or_pause()
    :back => player.seek(player.running_time - tenths_per_second)
    :forward => player.seek(player.running_time + tenths_per_second)
    :mark => workbench.mark_event()
    :mark_scene => workbench.mark_scene_change()
    :next_event => step_through_story(1)
    :previous_event => step_through_story(-1)
    :history(direction) => project.undo_or_redo(direction)
    :help => help.open()
  }
}

fn step_through_story(step: Int) {
  entries = project.plan.entries
  position = entries.find_where(entry => project.is_selected(entry.event.id)) else return
  player.visit(entries.get(position + step) else return)
}
