// A field for a time in the film.
import widgets/toasts
import ./edits
import ./timecode { Rounding, Time }

// Text that isn't a time is turned down, and the field goes back to what it held.
pub view TimeField(time: Int, rounding: Rounding, on.set: Time, ...input) {
  <EnteredField
    shown={timecode.show(time)}
    on.enter={if read_or_explain(value, rounding) is some(entered) { on.set(entered) }}
    ...
  />
}

// The same, for a time that may be left blank.
pub view OptionalTimeField(time: Int?, rounding: Rounding, on.set: Time, on.clear, ...input) {
  fn enter(text: Str) {
    if text.is_blank() { return on.clear() }
    if read_or_explain(text, rounding) is some(entered) { on.set(entered) }
  }

  <EnteredField shown={time.map(timecode.show) else ""} on.enter={enter(value)} .../>
}

// What's typed here isn't in the film until Enter is pressed or the field is left. Until then it's
// the latest edit, so the keys for Undo and Redo apply to it alone.
view EnteredField(shown: Str, on.enter: Text, ...input) {
  var typed: Text? = none
  var undone: Text? = none

  fn write(text: Str) {
    @typed = if text == shown { none } else { Text(text) }
    @undone = none
  }

  fn enter() {
    @undone = none
    if replace(edit @typed, none) is some(text) { on.enter(text) }
  }

  fn press(key: KeyEvent) {
    if key.key == "Enter" { return enter() }
    match edits.direction_of(key) {
      some(:undo) => {
        @undone = replace(edit @typed, none)
        if @undone is none { return }
      }
      some(:redo) if @undone is not none => @typed = replace(edit @undone, none)
      some(:redo) if @typed is not none => {}
      else => return
    }

    edits.keep_key(key)
  }

  // The browser sends no `change` for typing that Redo has put back.
  <input
    class="time-field"
    autocomplete="off"
    value={@typed else shown}
    on.input={write(value)}
    on.change={enter()}
    on.blur={enter()}
    on.keydown={press(event)}
    ...
  />
}

fn read_or_explain(text: Str, rounding: Rounding) -> Time? {
  time = timecode.read(text, rounding)
  if time is none {
    toasts.show("“{text}” isn't a time. Write one like 1:02.5, up to three hours.", kind: :error)
  }

  time
}
