// A field for a time in the film.
import widgets/toasts
import ./timecode { Rounding, Time }

// Text that isn't a time is turned down, and the field goes back to what it held.
pub view TimeField(time: Int, rounding: Rounding, on.set: Time, ...input) {
  <input
    class="time-field"
    autocomplete="off"
    value={timecode.show(time)}
    on.change={if read_or_explain(value, rounding) is some(entered) { on.set(entered) }}
    ...
  />
}

// The same, for a time that may be left blank.
pub view OptionalTimeField(time: Int?, rounding: Rounding, on.set: Time, on.clear, ...input) {
  fn enter(text: Str) {
    if text.is_blank() { return on.clear() }
    if read_or_explain(text, rounding) is some(entered) { on.set(entered) }
  }

  <input
    class="time-field"
    autocomplete="off"
    value={time.map(timecode.show) else ""}
    on.change={enter(value)}
    ...
  />
}

fn read_or_explain(text: Str, rounding: Rounding) -> Time? {
  time = timecode.read(text, rounding)
  if time is none {
    toasts.show("“{text}” isn't a time. Write one like 1:02.5, up to three hours.", kind: :error)
  }

  time
}
