// The film that's being worked on, which is saved in the browser, and its plan.
import storage
import widgets/toasts
import ./edits { Control, Direction }
import ./example { example_film }
import ./film { Event, Film, Sound, read_film }
import ./plan { fit }
import ./timecode { Time, show }

// Undo would erase another tab's work, so the history ends there.
live store = storage.slot("film", example_film(), from_text: read_film, on.outside_change: forget())
var selected_id = 0

// An event that's being dragged, and where it has got to. It isn't saved until it's dropped.
var move: (Int, Time)? = none

pub live film = with_move(@store.value, @move)
pub live is_moving = @move is not none
pub live plan = fit(@film)
pub live is_unreadable = @store.is_unreadable

// While there are any events, one of them is selected.
pub live selected = @plan.entry(@selected_id) else @plan.entries.first()

pub fn is_selected(id: Int) -> Bool { @selected?.event.id == id }

pub fn select(id: Int) { @selected_id = id }

pub fn select_first() { @selected_id = 0 }

// An update that names its `control` may be part of a longer edit, as edits.stet explains.
pub fn update(apply: fn(edit Film), control: Control? = none, sets_length: Bool = false) {
  var updated = latest_film()
  apply(edit updated)
  save(updated, control, sets_length)
}

// The same, for an update that the film may refuse. This returns false if it does.
pub fn try_update(attempt: fn(edit Film) -> Bool, control: Control? = none) -> Bool {
  var updated = latest_film()
  if not attempt(edit updated) { return false }
  save(updated, control)
  true
}

// This has any work from another tab, and no drag that hasn't been dropped.
fn latest_film() -> Film {
  cancel_move()
  @store.read_again()
  @store.value
}

// A film grows to hold what's put in it. If that's a slip, descriptions would be placed past its
// real end, so the page says so unless the update `sets_length` on purpose.
fn save(take updated: Film, control: Control?, sets_length: Bool = false) {
  if updated == @store.value { return }

  if updated.length > @store.value.length and not sets_length {
    lengths = "from {show(@store.value.length)} to {show(updated.length)}"
    toasts.show(
      "That's past the film's end, so its length has gone {lengths}. Check that it's right.",
      kind: :warning,
      duration: 15s,
    )
  }

  edits.record(@store.value, control)
  @store.set(updated)
}

pub fn say_too_long() {
  toasts.show("A film can't be over three hours long.", kind: :error)
}

pub fn update_event(id: Int, apply: fn(edit Event), control: Control? = none) {
  // The event stays selected even if the update moves it away from the top of the list.
  select(id)
  update(it => it.update_event(id, apply), control: control)
}

pub fn update_sound(sound: Sound, control: Control? = none) {
  update(it => it.update_sound(sound), control: control)
}

pub fn add_event(at: Time) {
  update(it => _ = it.add_event(Event { at }))
  if @film.events.last() is some(added) { select(added.id) }
}

// The selection moves to a neighbor, so that the volunteer keeps their place in the story.
pub fn remove_event(id: Int) {
  position = @plan.entries.find_where(entry => entry.event.id == id) else return
  update(it => it.remove_event(id))
  if (@plan.entries.get(position) else @plan.entries.last()) is some(neighbor) {
    select(neighbor.event.id)
  }
}

pub fn move_event(id: Int, at: Time, control: Control? = none) {
  select(id)
  if not try_update(it => it.move_event(id, at), control: control) { say_too_long() }
}

pub fn show_move(id: Int, at: Time) { @move = (id, at) }

pub fn keep_move() {
  (id, at) = @move else return
  move_event(id, at)
}

pub fn cancel_move() { @move = none }

fn with_move(take saved: Film, moved: (Int, Time)?) -> Film {
  if moved is some((id, at)) { _ = saved.move_event(id, at) }
  saved
}

pub fn undo_or_redo(direction: Direction) {
  var restored = copy @store.value
  if not edits.step(direction, edit restored) { return }
  cancel_move()
  @store.set(restored)
}

fn forget() {
  cancel_move()
  edits.forget()
}
