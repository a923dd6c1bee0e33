// The scenes that a film's changes divide it into. The changes may be in any order.
import fields
import ./film { SceneChange }
import ./silences { Span }
import ./spacing { tidy }
import ./timecode { Time, longest_film }

pub data Scene { start: Time, name: Text }

pub Scene is fields.Fields

// The last scene that began at or before this time. A film with no changes has none to name.
pub fn scene_at(changes: [SceneChange], time: Time) -> Scene? {
  claim (result is none) == changes.is_empty()
  claim if result is some(scene) { scene.start == scene_start(changes, time) }

  if changes.is_empty() { return none }
  start = scene_start(changes, time)
  name = tidy(changes.first_where(change => change.at == start)?.name else "")
  Scene { start, name: if name.is_empty() { numbered(changes, time) } else { name } }
}

// What the scene at this time is called if it has no name. A change at 0:00 only names the first.
pub fn numbered(changes: [SceneChange], time: Time) -> Text {
  "Scene {1 + changes.count(change => 0 < change.at <= time)}"
}

pub fn scene_start(changes: [SceneChange], time: Time) -> Time {
  claim result <= time and (result == 0 or any change in changes { change.at == result })
  claim every change in changes { not (result < change.at <= time) }

  var start: Time = 0
  for change in changes {
    if start < change.at <= time { start = change.at }
  }

  start
}

// No change comes between the pictures at these two times.
pub spec fn is_same_scene(changes: [SceneChange], first: Int, second: Int) -> Bool {
  every change in changes { (change.at <= first) == (change.at <= second) }
}

// Whether this stretch lies in the scene that's showing at `time`. It may touch either edge.
pub spec fn stays_in_scene(changes: [SceneChange], time: Int, start: Int, end: Int) -> Bool {
  every change in changes {
    if change.at <= time { change.at <= start } else { end <= change.at }
  }
}

// The edges of the scene that's showing at this time. The last scene runs on as far as a film can.
pub fn scene_span(changes: [SceneChange], time: Time) -> Span {
  claim every start in 0..=longest_film {
    every end in 0..=longest_film {
      (result.start <= start and end <= result.end) == stays_in_scene(changes, time, start, end)
    }
  }

  var end: Time = longest_film
  for position, change in changes {
    invariant every other in changes[..position] { not (time < other.at < end) }
    invariant end == longest_film or any other in changes { time < other.at and other.at == end }

    if time < change.at < end { end = change.at }
  }

  Span { start: scene_start(changes, time), end }
}
