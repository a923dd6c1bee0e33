import ./film { Sound }
import ./samples {
  Minute, Sample, boats, film_with, lighthouse_film, rain, rainy_film, usual_film, with_changes,
}

fn shortfall_of(film: Film, id: Int) -> Shortfall {
  :left_out(shortfall) =
    (fit(film).entry(id)?.outcome else :unwritten) else panic("it isn't left out")
  shortfall
}

test "what's lacking is the quickest wording less the longest silence in reach" {
  event = Event { at: 20, long: "a b c d e f", short: "a b c d" }
  found = shortfall_of(film_with([(0, 20), (25, 30), (42, 80)], [event]), 1)
  expect found.wording == :short and found.needed == 20
  expect found.room == Span { start: 30, end: 42 }
  expect found.lacks() == 8 and not found.is_crowded_out
}

test "a freeze counts only if there's somewhere to put it" {
  event = Event { at: 20, long: "a b c d e f g h i j", may_freeze: true }
  expect shortfall_of(film_with([(0, 20), (25, 100)], [event]), 1).lacks() == 50 - 5 - 30
  expect shortfall_of(film_with([(0, 100)], [Event { ..event, at: 30 }]), 1).lacks() == 50

  // This one can reach the very start of the film, where the first frame could be held.
  expect shortfall_of(film_with([(0, 100)], [event]), 1).lacks() == 50 - 30
}

test "the descriptions on either side take their share of the room" {
  first = Event { at: 20, short: "a b", importance: :essential }
  middle = Event { at: 30, short: "a b c", importance: :extra }
  last = Event { at: 34, short: "a b", importance: :essential }
  found = shortfall_of(film_with([(0, 20), (44, 100)], [last, middle, first]), 2)
  expect found.room == Span { start: 30, end: 34 }
  expect found.lacks() == 11 and found.is_crowded_out
}

test "the neighbors are the nearest that are placed, on each side" {
  events = [
    Event { at: 10, short: "a b", importance: :essential },
    Event { at: 20, short: "a b", importance: :essential },
    Event { at: 25 },
    Event { at: 30, short: "word ".repeat(30) },
    Event { at: 35, short: "word ".repeat(31) },
    Event { at: 42, short: "a b", importance: :essential },
    Event { at: 60, short: "a b", importance: :essential },
  ]
  found = [4, 5].map(id => shortfall_of(film_with([], events), id))
  expect found.all(it => it.room == Span { start: 30, end: 42 } and not it.is_crowded_out)
  expect found.map(it => it.lacks()) == [150 - 12, 155 - 12]
}

test "an event with no words is listed, and takes no time" {
  expect fit(film_with([], [Event { at: 5, note: "Later" }])).entries.map(entry => entry.outcome)
    == [:unwritten]
}

test "a description that's cut to the time available is then placed" (sample: Sample) {
  expect_cuts_to_fit(sample.film(8))
}

test "a description that's cut to the time available is placed, in a minute at any settings" (
  minute: Minute,
) {
  set_time_limit(5m)
  expect_cuts_to_fit(minute.film())
}

fn expect_cuts_to_fit(film: Film) {
  for entry in fit(film).entries {
    :left_out(shortfall) = entry.outcome else continue
    words = film.pace.words_within(shortfall.available())
    if words == 0 { continue }

    var cut = copy film
    cut.update_event(entry.event.id, event => event.short = "word ".repeat(words))
    expect fit(cut).entry(entry.event.id)?.outcome is some(:placed(_))
  }
}

test "any film can be fitted" (film: Film) { expect fit(film).entries.size == film.events.size }

test "the generated films are crowded enough to have every outcome" {
  outcomes = List
    .filled_by(20, seed => Minute { seed: u32(seed), settings: none })
    .flat_map(minute => fit(minute.film()).entries.map(entry => entry.outcome))
  expect outcomes.count(it => it is :placed(cue) and cue.wording == :long) >= 10
  expect outcomes.count(it => it is :placed(cue) and cue.wording == :short) >= 10
  expect outcomes.count(it => it is :placed(cue) and cue.freeze > 0) >= 10
  expect outcomes.count(it => it is :left_out(why) and why.is_crowded_out) >= 10
  expect outcomes.count(it => it is :left_out(why) and not why.is_crowded_out) >= 10
  expect outcomes.count(it => it is :left_out(why) and why.is_scene_in_the_way) >= 5
  expect outcomes.has(:unwritten)
}

// What becomes of each event, in story order.
fn fates(film: Film) -> List<Text> {
  fit(film).entries.map(entry => match entry.outcome {
    :placed(cue) => "{cue.wording.name} at {cue.start}"
    :left_out(why) if why.is_crowded_out => "lacks {why.lacks()}, crowded out"
    :left_out(why) if why.is_scene_in_the_way => "lacks {why.lacks()}, scene in the way"
    :left_out(why) => "lacks {why.lacks()}"
    :unwritten => "unwritten"
  })
}

test "the limit on starting late is counted from when the event is last seen" {
  expect [0, 99, 100, 250].flat_map(lasts => fates(rainy_film([Event { ..rain, lasts }])))
    == ["lacks 18", "lacks 18", "long at 200", "long at 200"]
}

test "story order and closeness go by when an event is first seen" {
  tom = Event { at: 160, long: "Tom leaves." }
  expect fates(rainy_film([rain, Event { ..tom, at: 170 }])) == ["long at 200", "long at 218"]
  expect fates(rainy_film([rain, tom])) == ["lacks 18, crowded out", "long at 200"]
  expect fates(rainy_film([Event { ..rain, importance: :essential }, tom]))
    == ["long at 200", "lacks 11, crowded out"]
}

fn wolf_film() -> Film {
  var film = usual_film(
    600,
    [],
    [
      Event { at: 100, lasts: 300, long: "A wolf.", is_surprise: true },
      Event { at: 115, long: "The village sleeps." },
    ],
  )
  film.add_sound(Sound { start: 90, end: 120, kind: :protected })
  film
}

test "a surprise's moment and the limit on starting early go by when an event is first seen" {
  expect fates(wolf_film()) == ["long at 120", "long at 131"]
  expect fates(usual_film(600, [(48, 600)], [rain])) == ["long at 30"]
  expect fates(usual_film(600, [(47, 600)], [rain])) == ["lacks 1"]
}

fn fates_with_change(film: Film, times: [Int]) -> List<Text> {
  times.flat_map(at => fates(with_changes(film, [at])))
}

test "a description ends by the next scene change, breath included" {
  film = usual_film(
    300,
    [(0, 80)],
    [
      Event {
        at: 80,
        long: "She folds the letter and hides it away.",
        short: "She hides the letter.",
      },
    ],
  )
  expect fates(film) == ["long at 80"]
  expect fates_with_change(film, [98, 97]) == ["short at 80", "lacks 1, scene in the way"]
}

test "a description starts no earlier than its event's scene" {
  film = usual_film(300, [(0, 80), (105, 300)], [boats])
  expect fates(film) == ["long at 90"]
  expect fates_with_change(film, [0, 90, 100, 101])
    == ["long at 90", "long at 90", "lacks 10, scene in the way", "long at 86"]
}

test "an event that lasts past a change is described only in its own scene" {
  expect fates_with_change(rainy_film([rain]), [210, 120])
    == ["lacks 8, scene in the way", "lacks 18, scene in the way"]
  expect fates_with_change(wolf_film(), [110]) == ["lacks 11, scene in the way", "long at 120"]
}

test "a change doesn't let the picture freeze within a sound or at a join" {
  frozen = Event { ..rain, may_freeze: true }
  expect fates_with_change(rainy_film([frozen]), [120, 200])
    == ["lacks 18, scene in the way", "long at 200"]
  expect fates_with_change(usual_film(600, [(0, 50), (50, 600)], [frozen]), [50]) == ["lacks 18"]
}

test "a change isn't blamed if the description is too long anyway, or is only crowded out" {
  expect fates_with_change(usual_film(600, [(0, 200), (217, 600)], [rain]), [210]) == ["lacks 8"]
  expect fates_with_change(rainy_film([rain, Event { ..rain, importance: :extra }]), [220])
    == ["long at 200", "lacks 16, crowded out"]
}

test "a description starts just when it's chosen to, however far that is from its event" {
  for start_at in [115, 250, 40, 0, 585] {
    expect fates(usual_film(600, [], [Event { ..boats, start_at }])) == ["long at {start_at}"]
  }

  expect fates(usual_film(600, [], [boats])) == ["long at 100"]
  expect fates(usual_film(600, [], [Event { ..boats, start_at: 586 }])) == ["lacks 1"]
}

test "with a “Start at”, the wording and the time lacking go by the silence from then on" {
  expect fates(lighthouse_film(none)) == ["long at 112"]
  expect [0, 14, 20, 111].flat_map(start => fates(lighthouse_film(start)))
    == ["short at 0", "short at 14", "lacks 6", "lacks 26"]
}

test "other descriptions are fitted around one that has a “Start at”" {
  tom = Event { at: 120, long: "Tom leaves." }
  expect fates(usual_film(600, [], [boats, tom])) == ["long at 100", "long at 120"]
  expect fates(usual_film(600, [], [boats, Event { ..tom, start_at: 105 }]))
    == ["long at 90", "long at 105"]
}

test "a description that has a “Start at” can be crowded out, or crowd out a lesser one" {
  var film = usual_film(
    600,
    [(0, 100), (130, 600)],
    [
      Event { at: 100, long: "Rain streaks the window.", importance: :essential },
      Event { at: 110, long: "Tom leaves." },
    ],
  )
  expect fates(film) == ["long at 100", "long at 118"]
  film.events[1].start_at = 110
  expect fates(film) == ["long at 100", "lacks 11, crowded out"]
  film.events[0].importance = :useful
  film.events[1].importance = :essential
  expect fates(film) == ["lacks 8, crowded out", "long at 110"]
}

test "with a “Start at”, story order and closeness still go by when the event is seen" {
  late = Event { ..boats, start_at: 250 }
  tom = Event { at: 120, long: "Tom leaves." }
  expect fates(usual_film(600, [], [late, tom])) == ["lacks 15, crowded out", "long at 120"]
  expect fates(usual_film(600, [], [Event { ..late, importance: :essential }, tom]))
    == ["long at 250", "lacks 11, crowded out"]
}

test "a “Start at” can't give a surprise away, leave its scene or freeze within a sound" {
  var film = wolf_film()
  film.events[0].start_at = 50
  expect fates(film) == ["lacks 11", "long at 120"]
  film.events[1].start_at = 70
  expect fates(film) == ["lacks 11", "lacks 15"]

  for (start_at, change) in [(40, 80), (250, 200)] {
    expect fates_with_change(usual_film(600, [], [Event { ..boats, start_at }]), [change])
      == ["lacks 15, scene in the way"]
  }

  expect [40, 41].flat_map(start => fates(lighthouse_film(start, may_freeze: true)))
    == ["short at 40", "lacks 26"]
}

test "the generated films have chosen starts that are placed, crowded out and refused" {
  entries = List
    .filled_by(120, seed => Minute { seed: u32(seed), settings: none })
    .flat_map(minute => fit(minute.film()).entries.filter(it => it.event.start_at is not none))
  expect entries.count(it => it.outcome is :placed(cue) and cue.start < it.event.at - 20) >= 5
  expect entries.count(it => it.outcome is :placed(cue) and cue.start > it.event.until() + 50) >= 3
  expect entries.count(it => it.outcome is :left_out(why) and why.is_crowded_out) >= 5
  expect entries.count(it => it.outcome is :left_out(why) and why.is_scene_in_the_way) >= 5
}
