test "the story goes by time, and then by the order of marking" {
  var film = Film { title: "" }
  for at in [50, 20, 50, 10] { _ = film.add_event(Event { at }) }
  expect film.story().map(event => event.id) == [4, 2, 1, 3]
}

test "a film grows to hold what's added to it" {
  var film = Film { title: "", length: 100 }
  film.add_sound(Sound { start: 90, end: 120 })
  expect film.length == 120
  id = film.add_event(Event { at: 130 })
  expect film.length == 130
  film.update_event(id, event => event.at = 140)
  expect film.length == 140 and film.last_moment() == 140
  film.remove_event(id)
  expect film.length == 140 and film.last_moment() == 120
}

test "a film grows to hold all of an event that lasts" {
  var film = Film { title: "", length: 100 }
  id = film.add_event(Event { at: 90, lasts: 30 })
  expect film.length == 120
  expect film.move_event(id, 100)
  expect film.length == 130 and film.last_moment() == 130
}

test "an event can't be moved to where it would last past three hours" {
  var event = Event { at: 0, lasts: 3 }
  expect not event.move_to(107_998) and event.until() == 3
  expect event.move_to(107_997) and event.until() == 108_000
}

test "an event is named by its note, or else by a wording" {
  expect Event { at: 0, note: " Gull\nlands ", short: "A gull." }.name() == "Gull lands"
  expect Event { at: 0, note: " ", short: "A gull.", long: "A big gull." }.name() == "A gull."
  expect Event { at: 0 }.name() == "Untitled event"
}

test "a saved film is refused if it's damaged" {
  expect read_film(
    `{"title":"","length":10,"sounds":[],"events":[{"id":1,"at":0},{"id":2,"at":0}]}`
  ) is not none
  for text in [
    `{}`,
    `{"title":"","length":10,"sounds":[],"events":[{"id":1,"at":11}]}`,
    `{"title":"","length":10,"sounds":[],"events":[{"id":1,"at":5,"start_at":11}]}`,
    `{"title":"","length":10,"sounds":[],"events":[{"id":1,"at":5,"start_at":-1}]}`,
    `{"title":"","length":10,"sounds":[],"events":[{"id":1,"at":5,"lasts":6}]}`,
    `{"title":"","length":10,"sounds":[],"events":[{"id":1,"at":5,"lasts":-1}]}`,
    `{"title":"","length":900,"sounds":[],"events":[{"id":1,"at":5,"lasts":601}]}`,
    `{"title":"","length":108000,"sounds":[],"events":[{"id":1,"at":108000,"lasts":1}]}`,
    `{"title":"","length":10,"sounds":[],"events":[{"id":1,"at":0},{"id":1,"at":0}]}`,
    `{"title":"","length":10,"sounds":[],"events":[],"scene_changes":[{"id":1,"at":11}]}`,
    `{"title":"","length":10,"sounds":[],"events":[],"scene_changes":[{"at":1},{"at":2}]}`,
    `{"title":"","length":10,"sounds":[],"events":[],"scene_changes":[{"id":1,"at":5},{"id":2,"at":0},{"id":3,"at":5}]}`,
    `{"title":"","length":10,"sounds":[{"id":1,"start":5,"end":5}],"events":[]}`,
    `{"title":"","length":10,"sounds":[],"events":[],"pace":{"words_per_minute":0}}`,
  ] {
    expect read_film(text) is none
  }
}

test "a saved film opens, unless its length or either list is missing or is something else" (
  given: Film,
) {
  var film = Film {
    ..given,
    length: timecode.longest_film,
    sounds: [],
    events: [],
    scene_changes: [],
  }

  for sound in given.sounds { film.add_sound(sound) }
  for event in given.events { _ = film.add_event(event) }
  for change in given.scene_changes { _ = film.add_scene_change(change) }
  saved = json.encode(film)
  expect read_film(saved) == film and read_copy(saved) == film

  for name in ["length", "sounds", "events"] {
    for stand_in in [none, some("null"), some(`""`), some(`{}`), some("false")] {
      member = if stand_in is some(value) { "\"{name}\":{value}," } else { "" }
      text = saved.replace("\"{name}\":", "{member}\"other\":")
      expect read_film(text) is none and read_copy(text) is none
    }
  }
}

type Update =
  | add_event(Time)
  | add_sound(Sound)
  | move_event(u8, Time)
  | choose_start(u8, Time)
  | add_scene(Time)
  | move_scene(u8, Time)
  | remove(u8)

// Otherwise the next visit would find the example in place of the volunteer's work.
test "any film that's opened can be changed, and is then read back as it was saved" (
  given: Film,
  updates: List<Update>,
) {
  var saved = Film { ..given, length: timecode.longest_film }
  saved.sounds.truncate(1)
  saved.events.truncate(1)
  saved.scene_changes.truncate(1)
  var film = read_copy(json.encode(saved)) else panic("it was refused")
  for update in updates {
    match update {
      :add_event(at) => _ = film.add_event(Event { at })
      :add_sound(sound) => film.add_sound(sound)
      :move_event(id, at) => _ = film.move_event(id, at)
      :choose_start(id, start) => _ = film.choose_start(id, start)
      :add_scene(at) => _ = film.add_scene_change(SceneChange { at })
      :move_scene(id, at) => _ = film.move_scene_change(id, at)
      :remove(id) => {
        film.remove_scene_change(id)
        film.remove_event(id)
        film.remove_sound(id)
      }
    }
  }

  expect read_film(json.encode(film)) == film
}
