// All that the volunteer enters about a film: what's heard, what's seen, and how to narrate it.
import fields
import json { Json }
import ./pace { Pace, count_words, is_silent, spoken_words }
import ./spacing { tidy }
import ./timecode { Time, longest_film, tenths_per_minute }

pub table SoundKind | label: Str {
  dialogue          | "Dialogue"
  protected         | "Protected sound"
}

// Something on the soundtrack that mustn't be talked over.
pub data Sound {
  key id: Int = 0,
  start: Time,
  end: Time,
  kind: SoundKind = :dialogue,
  text: Text = "",
} where start < end

pub Sound is fields.Fields

// Times can be pasted without their words.
pub fn Sound.caption(self) -> Text {
  if @text.is_blank() { "{@kind.label}" } else { @text }
}

pub table Importance | label: Str {
  essential          | "Essential"
  useful             | "Useful"
  extra              | "Extra"
}

pub table Wording | label: Str {
  long            | "Long wording"
  short           | "Short wording"
}

// How long an event stays on screen. It's zero for an instant.
pub type Stay = Int where 0 <= it <= tenths_per_minute

// Something that's seen, and has to be described.
pub data Event {
  key id: Int = 0,
  at: Time,
  // It's kept as a length, so that nothing that moves the event can change it.
  lasts: Stay = 0,
  // When its description starts, if the volunteer has chosen. It doesn't move with the event.
  start_at: Time? = none,
  note: Text = "",
  long: Text = "",
  short: Text = "",
  importance: Importance = :useful,
  is_surprise: Bool = false,
  may_freeze: Bool = false,
} where at + lasts <= longest_film

// When it's last seen.
pub fn Event.until(self) -> Time { @at + @lasts }

// Returns false if the event would then last past the end of the longest film.
pub fn Event.move_to(edit self, time: Time) -> Bool {
  claim result == (time + old @lasts <= longest_film)
  claim self == Event { ..old self, at: if result { time } else { old @at } }

  if time > longest_film - @lasts { return false }
  @at = time
  true
}

pub fn Event.text(self, wording: Wording) -> Text {
  match wording {
    :long => @long
    :short => @short
  }
}

pub fn Event.word_count(self, wording: Wording) -> Size {
  count_words(spoken_words(@text(wording)))
}

// What to call the event in a list. A wording that has nothing to say is as good as empty.
pub fn Event.name(self) -> Text {
  note = tidy(@note)
  if not note.is_empty() { return note }
  for wording in [@short, @long] {
    if not is_silent(wording) { return tidy(wording) }
  }

  "Untitled event"
}

// Where a scene begins. Its name is never spoken.
pub data SceneChange { key id: Int = 0, at: Time, name: Text = "" }

pub SceneChange is fields.Fields

// A length of time of up to ten seconds.
pub type Allowance = Int where 0 <= it <= 100

pub data Limits {
  // How long before its event a description may start, and how long after it.
  early: Allowance = 20,
  late: Allowance = 50,
  longest_freeze: Allowance = 30,
}

// Each list is in the order that its items were added, so their ids rise.
pub data Film {
  title: Text,
  length: Time = tenths_per_minute,
  pace: Pace = Pace {},
  limits: Limits = Limits {},
  sounds: List<Sound> = [],
  events: List<Event> = [],
  scene_changes: List<SceneChange> = [],
}

pub Film is Json

// Every saved film has these. A Film has defaults for them, so any JSON with a title would do for
// one.
data Essentials is Json { length: Time, sounds: List<Sound>, events: List<Event> }

// Reads a saved film, which may have been damaged or changed by hand.
pub fn read_film(text: Str) -> Film? {
  if json.try_decode<Essentials>(text) is none { return none }
  film = try json.try_decode<Film>(text)
  if not are_rising(film.sounds.map(sound => sound.id)) { return none }
  if not are_rising(film.events.map(event => event.id)) { return none }
  if not are_rising(film.scene_changes.map(change => change.id)) { return none }
  if not are_rising(film.scene_changes.map(change => Int(change.at)).sorted()) { return none }
  if film.length < film.last_moment() { return none }
  film
}

// Reads a film from a file. It's numbered afresh, so that there's always a next id.
pub fn read_copy(text: Str) -> Film? {
  var film = try read_film(text)
  for position, edit sound in film.sounds { sound.id = position + 1 }
  for position, edit event in film.events { event.id = position + 1 }
  for position, edit change in film.scene_changes { change.id = position + 1 }
  film
}

fn are_rising(ids: [Int]) -> Bool {
  for position in 1..ids.size {
    if ids[position - 1] >= ids[position] { return false }
  }

  true
}

pub fn Film.name(self) -> Text {
  title = tidy(@title)
  if title.is_empty() { "Untitled film" } else { title }
}

// The film can't be shorter than this without cutting off a sound, an event, a chosen start or a
// scene change.
pub fn Film.last_moment(self) -> Int {
  moments = @sounds.map(sound => sound.end)
    + @events.map(event => event.until())
    + @events.filter_map(event => event.start_at)
    + @scene_changes.map(change => change.at)
  moments.max() else 0
}

// Events at the same moment stay in the order that they were marked.
pub fn Film.story(self) -> List<Event> {
  claim is_permutation(result, @events)
  claim every later in 0..result.size {
    every earlier in 0..later { result[earlier].at <= result[later].at }
  }

  claim keeps_ties(result, @events, (first, second) => first.at < second.at)

  @events.sorted_by(event => event.at)
}

// Returns the id that the event was given.
pub fn Film.add_event(edit self, event: Event) -> Int {
  id = (@events.last()?.id else 0) + 1
  @events.push(Event { ..event, id })
  @length = max(@length, event.until())
  id
}

pub fn Film.add_sound(edit self, sound: Sound) {
  id = (@sounds.last()?.id else 0) + 1
  @sounds.push(Sound { ..sound, id })
  @length = max(@length, sound.end)
}

// Pasting the same list twice doesn't double it.
pub fn Film.add_new_sounds(edit self, sounds: [Sound]) {
  // Each of them is then on the soundtrack, and so is all that was there before.
  claim every sound in sounds {
    any added in @sounds { added == Sound { ..sound, id: added.id } }
  }

  claim every sound in old @sounds { @sounds.has(sound) }

  for sound in sounds {
    if not @sounds.any(other => other == Sound { ..sound, id: other.id }) { @add_sound(sound) }
  }
}

// There may be no such event, if another tab has removed it.
pub fn Film.update_event(edit self, id: Int, apply: fn(edit Event)) {
  position = @events.find_where(event => event.id == id) else return
  apply(edit @events[position])
  @length = max(@length, @events[position].until())
}

// Returns false if the event would then last past the end of the longest film.
pub fn Film.move_event(edit self, id: Int, at: Time) -> Bool {
  position = @events.find_where(event => event.id == id) else return true
  if not @events[position].move_to(at) { return false }
  @length = max(@length, @events[position].until())
  true
}

// Returns false if the time is past the film's end.
pub fn Film.choose_start(edit self, id: Int, start: Time) -> Bool {
  claim result == (start <= old @length)
  claim result or identical(self, old self)

  if start > @length { return false }
  @update_event(id, event => event.start_at = start)
  true
}

// Replaces the sound that has the same id.
pub fn Film.update_sound(edit self, sound: Sound) {
  position = @sounds.find_where(other => other.id == sound.id) else return
  @sounds[position] = sound
  @length = max(@length, sound.end)
}

pub fn Film.remove_event(edit self, id: Int) { @events.retain(event => event.id != id) }

pub fn Film.remove_sound(edit self, id: Int) { @sounds.retain(sound => sound.id != id) }

spec fn are_apart(changes: [SceneChange]) -> Bool {
  every later in 0..changes.size {
    every earlier in 0..later { changes[earlier].at != changes[later].at }
  }
}

// Returns false if there's already a change at that time.
pub fn Film.add_scene_change(edit self, change: SceneChange) -> Bool {
  claim result == every other in old @scene_changes { other.at != change.at }
  claim if are_apart(old @scene_changes) { are_apart(@scene_changes) }

  if @scene_changes.any(other => other.at == change.at) { return false }
  id = (@scene_changes.last()?.id else 0) + 1
  @scene_changes.push(SceneChange { ..change, id })
  @length = max(@length, change.at)
  true
}

// Returns false if another change has that time.
pub fn Film.move_scene_change(edit self, id: Int, at: Time) -> Bool {
  claim if are_apart(old @scene_changes) { are_apart(@scene_changes) }

  position = @scene_changes.find_where(change => change.id == id) else return true
  if at != @scene_changes[position].at and @scene_changes.any(other => other.at == at) {
    return false
  }

  @scene_changes[position].at = at
  @length = max(@length, at)
  true
}

pub fn Film.name_scene(edit self, id: Int, name: Str) {
  position = @scene_changes.find_where(change => change.id == id) else return
  @scene_changes[position].name = name
}

pub fn Film.remove_scene_change(edit self, id: Int) {
  @scene_changes.retain(change => change.id != id)
}
