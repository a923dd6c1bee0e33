import ./film { Limits, Sound }
import ./pace { Pace }
import ./silences { find_silences }

// Each word takes half a second, and the only silence is from 2.0 s to 3.2 s.
fn crowded_film() -> Film {
  Film {
    title: "",
    length: 100,
    pace: Pace { words_per_minute: 120, breath: 0 },
    limits: Limits { early: 20, late: 50, longest_freeze: 10 },
    sounds: [Sound { id: 1, start: 0, end: 20 }, Sound { id: 2, start: 32, end: 100 }],
  }
}

fn cues_for(event: Event) -> List<(Int, Int, Int)> {
  var film = crowded_film()
  _ = film.add_event(event)
  possible_cues(film, find_silences(film), event).map(cue => (cue.start, cue.end, cue.freeze))
}

test "a description can go anywhere that it fits in a silence" {
  expect cues_for(Event { at: 21, short: "Two words" }) == [(20, 30, 0), (21, 31, 0), (22, 32, 0)]
  expect cues_for(Event { at: 21, short: "Three whole words" }).is_empty()
  expect cues_for(Event { at: 21, short: " " }).is_empty()
}

test "a surprise waits for its event" {
  expect cues_for(Event { at: 22, short: "Two words", is_surprise: true }) == [(22, 32, 0)]
  expect cues_for(Event { at: 23, short: "Two words", is_surprise: true }).is_empty()
}

test "a freeze makes up the difference, as far as the limit" {
  expect cues_for(Event { at: 41, short: "Now it has four", may_freeze: true })
    == [(21, 31, 10), (22, 32, 10)]
  expect cues_for(Event { at: 21, short: "And now it has five", may_freeze: true }).is_empty()
}

test "a surprise holds back what comes with it and after it, but not what comes before" {
  var film = crowded_film()
  _ = film.add_event(Event { at: 50, is_surprise: true })
  times = [10, 49, 50, 60, 80]
  expect times.map(at => reach_of(film, Event { at }).earliest) == [0, 29, 100, 100, 100]

  // With no sound under way, only the surprise itself is waited for.
  film.remove_sound(2)
  expect times.map(at => reach_of(film, Event { at }).earliest) == [0, 29, 50, 50, 60]
}
