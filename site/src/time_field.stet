// A field for a time in the film.
import widgets/toasts
import ./timecode { Rounding, Time }

// Text that isn't a time is turned down, and the field goes back to what it held.
pub view TimeField(time: Int, rounding: Rounding, on.set: Time, ...input) {
  fn enter(text: Str) {
    match timecode.read(text, rounding) {
      some(entered) => on.set(entered)
      none => toasts.show(
        "“{text}” isn't a time. Write one like 1:02.5, up to three hours.",
        kind: :error,
      )
    }
  }

  <input
    class="time-field"
    autocomplete="off"
    value={timecode.show(time)}
    on.change={enter(value)}
    ...
  />
}
