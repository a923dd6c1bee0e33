import test_tabs { css, open_tab }
import ./film { Sound, SoundKind }
import ./helpers { choose_event, enter, open_with, outcomes, verdict_of }
import ./samples { lighthouse_film, usual_film, with_changes }

with test_tabs

test "a description that doesn't fit says what it lacks, and fits once it's cut as advised" {
  tab = open_tab("/")
  choose_event(tab, "Rain on the window")
  expect verdict_of(tab) == [
    "It doesn't fit, and lacks 0.8 s",
    "The short wording needs 2.2 s. The longest free silence near the event in its scene is 1.4 s, at 0:25.2. There's time for 2 words.",
  ]

  expect tab.attribute(css(".gauge span"), "style")?.contains("63%") == true

  tab.type("Short wording", "Rain lashes down.")
  expect outcomes(tab)[3] == "Lacks 0.1 s"
  tab.type("Short wording", "Rain falls.")
  expect outcomes(tab)[3] == "Short"
}

test "a freeze is offered only where it would be enough" {
  tab = open_tab("/")
  choose_event(tab, "Rain on the window")
  tab.click("Allow a freeze")
  expect tab.is_checked("May freeze")
  expect verdict_of(tab)[1]
    == "It starts at 0:25.2, 1.4 s after the event. The picture freezes at 0:26.4 for 1.0 s, to let it finish."

  tab.type("Long wording", "")
  tab.type("Short wording", "word ".repeat(12))
  expect verdict_of(tab)[1]
    == "The short wording needs 4.8 s. The longest free silence near the event in its scene is 1.4 s, at 0:25.2, and a freeze can add 3.0 s. There's time for 10 words."
  tab.click("May freeze")
  expect outcomes(tab)[3] == "Lacks 3.4 s" and not tab.is_visible("Allow a freeze")
}

// One sentence runs over two subtitles, which touch at 0:04.
fn sentence_film() -> Film {
  Film {
    title: "",
    length: 100,
    sounds: [
      Sound { id: 1, start: 0, end: 40, text: "If you ever come back here," },
      Sound { id: 2, start: 40, end: 100, text: "I will call the police." },
    ],
    events: [Event { id: 1, at: 30, long: "He steps back in fear.", may_freeze: true }],
  }
}

test "the picture doesn't freeze where two sounds touch, whatever their kinds" {
  var film = sentence_film()
  for edit sound in film.sounds { sound.kind = each(SoundKind.dialogue, SoundKind.protected) }
  tab = open_with(film)
  expect verdict_of(tab) == [
    "It doesn't fit, and lacks 2.2 s",
    "The long wording needs 2.2 s. No silence is free near the event.",
  ]

  expect tab.texts(css(".clock")) == ["0:00.0 / 0:10.0"] and tab.count(css(".sound")) == 2
}

test "the picture may freeze in a gap of a tenth, and at the film's very start and very end" {
  for (second_start, at, frozen_at) in [
    (41, 30, "0:04.0"), (40, 10, "0:00.0"), (40, 90, "0:10.0"),
  ] {
    var film = sentence_film()
    film.sounds[1].start = second_start
    film.events[0].at = at
    expect verdict_of(open_with(film))[1]
      .ends_with("The picture freezes at {frozen_at} for 2.2 s, to let it finish.")
  }
}

test "the explanation says when a scene change is in the way, and a retimed one refits at once" {
  letter = Event { at: 80, short: "She hides the letter." }
  tab = open_with(with_changes(usual_film(300, [(0, 80)], [letter]), [97]))
  expect verdict_of(tab) == [
    "It doesn't fit, and lacks 0.1 s",
    "The short wording needs 1.8 s. The longest free silence near the event in its scene is 1.7 s, at 0:08.0. There's time for 3 words. A scene change is in the way.",
  ]

  tab.click("Scenes")
  enter(tab, "Time of the scene change at 0:09.7", "0:09.8")
  expect tab.texts(css(".summary li")) == ["1 of 1 placed"]
}

test "the explanation names a “Start at”, and counts from it" {
  tab = open_with(lighthouse_film(20))
  expect verdict_of(tab) == [
    "It doesn't fit, and lacks 0.6 s",
    "The short wording needs 2.6 s. You chose 0:02.0. From then, the free silence is 2.0 s. There's time for 4 words.",
  ]

  tab.click("Allow a freeze")
  expect verdict_of(tab)[1]
    == "It starts at 0:02.0, 2.0 s after the event is first seen. The picture freezes at 0:03.6 for 1.0 s, to let it finish."
}

test "the explanation says why nothing could begin at a “Start at”" {
  events = [
    Event { at: 100, note: "Wolf", long: "A wolf.", is_surprise: true, importance: :essential },
    Event { at: 200, long: "Tom leaves." },
    Event { at: 300, note: "Dawn", long: "The sun rises.", importance: :essential },
  ]
  tab = open_with(with_changes(usual_film(600, [(150, 180)], events), [50, 400]))
  choose_event(tab, "Tom leaves.")
  advice = "It would fit but for the descriptions around it, so try shortening those. Or choose another time."
  for (time, reason) in [
    ("0:04.9", "that's outside the event's scene."),
    ("0:09.9", "starting before 0:10.0 could give a surprise away."),
    ("0:10.0", "in story order it comes after “Wolf”. {advice}"),
    ("0:16.0", "there's no silence then."),
    (
      "0:36.0",
      "it would be out of story order: “Dawn” comes later in the story and starts at 0:30.0. Try changing a time or an importance.",
    ),
    ("0:40.1", "that's outside the event's scene. A scene change is in the way."),
  ] {
    enter(tab, "Start at", time)
    expect verdict_of(tab) == [
      "It doesn't fit, and lacks 1.1 s",
      "The long wording needs 1.1 s. You chose {time}, but {reason}",
    ]
  }
}

test "an event can be deleted while its “Start at” is being explained" {
  var film = lighthouse_film(50)
  if each(false, true) { _ = film.add_event(Event { at: 300 }) }
  tab = open_with(film)
  tab.click("Delete event")
  expect tab.is_visible(if film.events.size == 1 { "No events yet" } else { "No words yet" })
  tab.click("Undo")
  choose_event(tab, "Dusk. A lighthouse on a rock.")
  expect verdict_of(tab)[1].ends_with("You chose 0:05.0, but there's no silence then.")
}

test "two descriptions that a “Start at” puts out of story order are explained as that" {
  first = Event { at: 100, long: "Boats.", start_at: 400, importance: :essential }
  tom = Event { at: 150, long: "Tom leaves." }
  tab = open_with(usual_film(600, [], [first, tom]))
  choose_event(tab, "Tom leaves.")
  expect verdict_of(tab) == [
    "It doesn't fit, and lacks 1.1 s",
    "The long wording needs 1.1 s. Near the event, it would be out of story order: “Boats.” comes first in the story and starts at 0:40.0. Try changing a time or an importance.",
  ]

  choose_event(tab, "Boats.")
  tab.click("Useful")
  enter(tab, "Start at", "0:25")
  expect verdict_of(tab) == [
    "It doesn't fit, and lacks 0.7 s",
    "The long wording needs 0.7 s. You chose 0:25.0, but it would be out of story order: “Tom leaves.” comes later in the story and starts at 0:15.0. Try changing a time or an importance.",
  ]
}

test "a “Start at” inside a sound is told that there's no silence then, whatever the order" {
  tab = open_tab("/")
  choose_event(tab, "Rain on the window")
  for (time, reason) in [
    (
      "0:33.0",
      "it would be out of story order: “Nell takes the pan” comes later in the story and starts at 0:31.1. Try changing a time or an importance.",
    ),
    ("0:15.0", "there's no silence then."),
    ("0:14.0", "there's no silence then."),
  ] {
    enter(tab, "Start at", time)
    expect verdict_of(tab) == [
      "It doesn't fit, and lacks 2.2 s",
      "The short wording needs 2.2 s. You chose {time}, but {reason}",
    ]
  }
}

test "a “Start at” that's merely crowded out is advised to shorten the others" {
  first = Event { at: 100, long: "Rain streaks the window.", importance: :essential }
  tom = Event { at: 110, long: "Tom leaves.", start_at: 110 }
  tab = open_with(usual_film(600, [(0, 100), (130, 600)], [first, tom]))
  choose_event(tab, "Tom leaves.")
  expect verdict_of(tab) == [
    "It doesn't fit, and lacks 1.1 s",
    "The long wording needs 1.1 s. You chose 0:11.0, but in story order it comes after “Rain streaks the window.”. It would fit but for the descriptions around it, so try shortening those. Or choose another time.",
  ]
}

test "two descriptions that have the very same “Start at” are explained as crowding" {
  first = Event { at: 100, long: "Boats.", start_at: 200, importance: :essential }
  tom = Event { at: 150, long: "Tom leaves.", start_at: 200 }
  advice = "It would fit but for the descriptions around it, so try shortening those. Or choose another time."
  tab = open_with(usual_film(600, [], [first, tom]))
  choose_event(tab, "Tom leaves.")
  expect verdict_of(tab) == [
    "It doesn't fit, and lacks 1.1 s",
    "The long wording needs 1.1 s. You chose 0:20.0, but in story order it comes after “Boats.”. {advice}",
  ]

  tab.click("Essential")
  choose_event(tab, "Boats.")
  tab.click("Useful")
  expect verdict_of(tab) == [
    "It doesn't fit, and lacks 0.7 s",
    "The long wording needs 0.7 s. You chose 0:20.0. From then, the free silence is 0.0 s. {advice}",
  ]
}
