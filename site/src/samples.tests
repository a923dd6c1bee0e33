// Crowded films for the tests, in which descriptions have to compete.
import random
import ./film { Event, Film, Importance, Limits, SceneChange, Sound, SoundKind }
import ./pace { Pace }
import ./timecode { Time }

type Moment = Int where 0 <= it <= 30
type Few = Int where 0 <= it <= 6

pub data SampleEvent {
  at: Moment,
  lasts: Few,
  long_words: Few,
  short_words: Few,
  importance: Importance,
  is_surprise: Bool,
  may_freeze: Bool,
}

pub data Sample {
  sounds: List<(Moment, Few)>,
  events: List<SampleEvent>,
  scene_changes: List<Moment>,
  // An event's position, and the start that's chosen for it.
  starts: List<(Few, Moment)>,
  early: Few,
  late: Few,
  longest_freeze: Few,
}

// A word takes 0.3 s in the film that this makes.
pub fn Sample.film(self, most_events: Size) -> Film {
  var film = Film {
    title: "Sample",
    length: 35,
    pace: Pace { words_per_minute: 200, breath: 0 },
    limits: Limits { early: @early, late: @late, longest_freeze: @longest_freeze * 2 },
  }

  for (start, length) in @sounds[..min(@sounds.size, 4)] {
    film.add_sound(Sound { start, end: start + length + 1, text: "Line" })
  }

  for event in @events[..min(@events.size, most_events)] {
    _ = film.add_event(Event {
      at: event.at,
      lasts: event.lasts,
      long: "word ".repeat(event.long_words),
      short: "word ".repeat(event.short_words),
      importance: event.importance,
      is_surprise: event.is_surprise,
      may_freeze: event.may_freeze,
    })
  }

  for (position, start) in @starts[..min(@starts.size, 3)] {
    film.update_event(position + 1, event => event.start_at = start)
  }

  with_changes(film, @scene_changes[..min(@scene_changes.size, 2)].map(at => Int(at)))
}

// Any settings that the page allows, or the ones that it starts with, and a film to try them on.
pub data Minute { seed: u32, settings: (Pace, Limits)? }

// A minute of film, with sounds and wordings of the usual lengths. Some sounds touch or overlap,
// and some events come at the same moment, or right at the edge of a sound. In half of the films,
// some events last. Two in three have scene changes, which favor the places where a freeze can
// fall on one. In a third, some events have a chosen start, which favors the silences that are
// just out of reach. The words have one digit or two.
pub fn Minute.film(self) -> Film {
  var rng = random.new(@seed), film = Film { title: "Minute" }
  if @settings is some((pace, limits)) { film = Film { ..film, pace, limits } }

  var start = rng.below(30)
  while start < film.length - 45 {
    end = start + 5 + rng.below(40)
    film.add_sound(Sound { start, end, kind: SoundKind.all[rng.below(2)], text: "Line {start}" })
    start = end + [-3, 0, rng.below(20), rng.below(50), rng.below(80)][rng.below(5)]
  }

  for number in 0..6 + rng.below(10) {
    sound = film.sounds[rng.below(film.sounds.size)]
    anywhere = rng.below(film.length + 1)
    at = [anywhere, anywhere, sound.start, sound.end, film.events.last()?.at else 0][rng.below(5)]
    _ = film.add_event(Event {
      at,
      note: "Event {number}",
      long: "long{number} ".repeat(rng.below(18)),
      short: "short{number} ".repeat(rng.below(9)),
      importance: Importance.all[rng.below(3)],
      is_surprise: rng.below(4) == 0,
      may_freeze: rng.below(3) == 0,
    })
  }

  if rng.below(2) == 0 {
    for edit event in film.events {
      if rng.below(3) == 0 { event.lasts = rng.below(film.length - event.at + 1) }
    }
  }

  for number in 0..[0, 3, 10][rng.below(3)] {
    sound = film.sounds[rng.below(film.sounds.size)]
    event = film.events[rng.below(film.events.size)]
    next_sound = film.sounds.first_where(it => it.start >= event.at)?.start else film.length
    times = [rng.below(film.length + 1), sound.start, sound.end, event.at, next_sound, next_sound]
    at = if number == 9 { [0, film.length][rng.below(2)] } else { times[rng.below(6)] }
    _ = film.add_scene_change(SceneChange { at, name: ["", "Place {number}"][rng.below(2)] })
  }

  if rng.below(3) == 0 {
    silences = film.sounds.map(sound => Int(sound.end))
    for edit event in film.events {
      nearby = (event.at - 100 + rng.below(200)).clamp(0, 600)
      too_early = silences.last_where(time => time < event.at - film.limits.early) else 0
      too_late = silences.first_where(time => time > event.until() + film.limits.late) else 600
      times = [rng.below(601), nearby, too_early, too_late]
      if rng.below(2) == 0 { event.start_at = times[rng.below(4)] }
    }
  }

  film
}

// How many words a sample's wording counts as, worked out without the page's code.
pub fn words_to_say(text: Str) -> Int {
  text.words().list().sum(word => max(word.bytes.count(byte => byte.is_digit()), 1))
}

// Which scene is showing at a tenth of the film, counting from 1, also without the page's code.
pub fn scene_number(film: Film, tenth: Int) -> Int {
  film.scene_changes.filter(it => it.at != 0 and it.at <= tenth).size + 1
}

// A ten-second film in which each word takes half a second.
pub fn film_with(sounds: [(Int, Int)], events: [Event]) -> Film {
  var film = Film { title: "Test", length: 100, pace: Pace { words_per_minute: 120, breath: 0 } }
  for (start, end) in sounds { film.add_sound(Sound { start, end, text: "Line" }) }
  for event in events { _ = film.add_event(event) }
  film
}

// A film at the page's own pace and limits.
pub fn usual_film(length: Int, dialogue: [(Int, Int)], events: [Event]) -> Film {
  Film { ..film_with(dialogue, events), length, pace: Pace {} }
}

pub fn with_changes(take film: Film, times: [Int]) -> Film {
  for at in times { _ = film.add_scene_change(SceneChange { at }) }
  film
}

// The picture freezes on both sides of a change at 0:08.8, first for 1.0 s and then for 1.5 s.
pub fn harbor_film() -> Film {
  var film = usual_film(
    300,
    [(0, 80), (88, 200)],
    [
      Event {
        at: 80,
        long: "She folds the letter and hides it away.",
        short: "She hides the letter.",
        may_freeze: true,
      },
      Event { at: 88, long: "Boats at anchor.", may_freeze: true },
    ],
  )
  _ = film.add_scene_change(SceneChange { at: 88, name: "The harbor" })
  film
}

// Its wording takes 1.5 s.
pub const boats = Event { at: 100, long: "Boats at anchor." }

// Its wording takes 1.8 s.
pub const rain = Event { at: 50, lasts: 250, long: "Rain streaks the window." }

// People talk for the first 20 s of a minute.
pub fn rainy_film(events: [Event]) -> Film { usual_film(600, [(0, 200)], events) }

// People talk from 0:04 to 0:11.2. The wordings take 4.8 s and 2.6 s.
pub fn lighthouse_film(start_at: Time?, may_freeze: Bool = false) -> Film {
  lighthouse = Event {
    at: 0,
    lasts: 100,
    start_at,
    long: "A white lighthouse stands alone on a rock in a heaving sea.",
    short: "Dusk. A lighthouse on a rock.",
    may_freeze,
  }

  usual_film(600, [(40, 112)], [lighthouse])
}

// A film of this many minutes, which has a line every four seconds and an event every six.
pub fn long_film(minutes: Int) -> Film {
  var film = Film { title: "Long", length: minutes * 600 }
  for start in 0..film.length by 40 {
    film.add_sound(Sound { start, end: start + 10 + start % 23, text: "Line {start}" })
  }

  for at in 0..film.length by 60 {
    _ = film.add_event(Event {
      at,
      long: "word ".repeat(7 + at % 7),
      short: "word ".repeat(2 + at % 7),
      importance: Importance.all[at / 60 % 3],
      is_surprise: at % 11 == 0,
      may_freeze: at % 120 == 0,
    })
  }

  film
}

// Twelve minutes, with 180 lines, 15 scenes and 100 events, a third of which last 30 s.
pub fn busy_film() -> Film {
  var film = with_changes(long_film(12), List.filled_by(14, scene => (scene + 1) * 480))
  film.events.retain(event => event.id % 6 != 0)
  for position, edit event in film.events {
    if position % 3 == 0 { event.lasts = min(300, film.length - event.at) }
  }

  film
}
