// Small, crowded films for the tests, in which descriptions have to compete.
import ./film { Event, Film, Importance, Limits, Sound }
import ./pace { Pace }

type Moment = Int where 0 <= it <= 30
type Few = Int where 0 <= it <= 6

pub data SampleEvent {
  at: Moment,
  long_words: Few,
  short_words: Few,
  importance: Importance,
  is_surprise: Bool,
  may_freeze: Bool,
}

pub data Sample {
  sounds: List<(Moment, Few)>,
  events: List<SampleEvent>,
  early: Few,
  late: Few,
  longest_freeze: Few,
}

// A word takes 0.3 s in the film that this makes.
pub fn Sample.film(self, most_events: Size) -> Film {
  var film = Film {
    title: "Sample",
    length: 35,
    pace: Pace { words_per_minute: 200, breath: 0 },
    limits: Limits { early: @early, late: @late, longest_freeze: @longest_freeze * 2 },
  }

  for (start, length) in @sounds[..min(@sounds.size, 4)] {
    film.add_sound(Sound { start, end: start + length + 1, text: "Line" })
  }

  for event in @events[..min(@events.size, most_events)] {
    _ = film.add_event(Event {
      at: event.at,
      long: "word ".repeat(event.long_words),
      short: "word ".repeat(event.short_words),
      importance: event.importance,
      is_surprise: event.is_surprise,
      may_freeze: event.may_freeze,
    })
  }

  film
}

// A ten-second film in which each word takes half a second.
pub fn film_with(sounds: [(Int, Int)], events: [Event]) -> Film {
  var film = Film { title: "Test", length: 100, pace: Pace { words_per_minute: 120, breath: 0 } }
  for (start, end) in sounds { film.add_sound(Sound { start, end, text: "Line" }) }
  for event in events { _ = film.add_event(event) }
  film
}

// A film of this many minutes, which has a line every four seconds and an event every six.
pub fn long_film(minutes: Int) -> Film {
  var film = Film { title: "Long", length: minutes * 600 }
  for start in 0..film.length by 40 {
    film.add_sound(Sound { start, end: start + 10 + start % 23, text: "Line {start}" })
  }

  for at in 0..film.length by 60 {
    _ = film.add_event(Event {
      at,
      long: "word ".repeat(7 + at % 7),
      short: "word ".repeat(2 + at % 7),
      importance: Importance.all[at / 60 % 3],
      is_surprise: at % 11 == 0,
      may_freeze: at % 120 == 0,
    })
  }

  film
}
