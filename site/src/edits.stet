// Edits and Undo. One Undo takes back one edit, which is made of one or more updates to the film.
//
// - A button, a checkbox, a drag or an entered time makes one update, which is an edit by itself.
// - Typing, nudging and sliding make many. They name their `Control`, and are one edit until it's
//   left, or until any other update, an Undo or a Redo.
// - A control is left when the focus moves. A finger doesn't move the focus, so a slider counts as
//   left whenever a finger comes down on it.
// - A time that hasn't been entered, or a drag, isn't in the film yet, but it is the latest edit.
//   So its field or pin takes that back itself, and keeps the key from the page with `keep_key`.
import browser
import extra/undo
import widgets/shortcuts
import ./film { Film }

// Only one field or pin has the focus at a time, so those need no names. A finger can work any
// slider while the focus is elsewhere.
pub type Control = focused | slider(name: Text)

pub type Direction = undo | redo

pub const undo_keys = "mod+z"
pub const redo_keys = "mod+shift+z"

var history = undo.History<Film>.new(max_steps: 200)

// The control whose edit is still going on.
var editing: Control? = none

pub live can_undo = @history.can_undo()
pub live can_redo = @history.can_redo()

// Notes an update, given the film as it was before it.
pub fn record(before: Film, control: Control?) {
  if control is none or control != @editing { @history.record(before) }
  @editing = control
}

fn end_edit() { @editing = none }

// Returns false if there's no edit to undo or redo.
pub fn step(direction: Direction, edit film: Film) -> Bool {
  has_stepped = match direction {
    :undo => @history.undo(edit film)
    :redo => @history.redo(edit film)
  }

  if has_stepped { end_edit() }
  has_stepped
}

pub fn forget() {
  end_edit()
  @history.clear()
}

// Goes around all the controls, to hear when one is left.
pub view EditScope(children: view(), ...div) {
  <div
    ...
    on.focusout={end_edit()}
    // A field that's removed while it has the focus doesn't say that it was left.
    on.focusin={end_edit()}
    on.beforeinput={keep_undo_at_cursor(event)}
  >
    children()
  </div>
}

pub fn press_slider(pointer: PointerEvent) {
  if pointer.touch { end_edit() }
}

// These keys are the page's even in a text field. The browser keeps one history for the whole page,
// and would take back typing in some other field. Ctrl+Y is its other key for Redo.
pub fn direction_of(key: KeyEvent) -> Direction? {
  keys = try shortcuts.keys_of(key)
  if keys == undo_keys { return :undo }
  if keys == redo_keys or (key.ctrl and keys == "mod+y") { :redo } else { none }
}

pub fn keep_key(key: KeyEvent) {
  key.prevent_default()
  key.stop_propagation()
}

// The browser's own Undo can still be had in a dialog, or from its menus.
fn keep_undo_at_cursor(input: TextEvent) {
  if not input.input_type.starts_with("history") { return }
  field = browser.event_of(input.handle)?.target?.as<Element>() else return
  if not field.matches(":focus") { input.prevent_default() }
}
