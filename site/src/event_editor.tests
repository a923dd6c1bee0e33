import test_tabs { css, open_tab }
import ./film { Event, Film, Sound, SoundKind }
import ./helpers { choose_event, enter, open_with, outcomes, verdict_of }
import ./samples { boats, lighthouse_film, rain, rainy_film, usual_film, with_changes }

with test_tabs

test "the editor measures each wording, and says which is spoken and when" {
  tab = open_tab("/")
  choose_event(tab, "Nell lights a candle")
  expect tab.value("Seen at") == "0:10.5"
  expect tab.texts(css(".measure")) == ["13 words · 5.2 s", "Spoken · 6 words · 2.6 s"]
  expect verdict_of(tab)
    == ["The short wording fits", "It starts at 0:11.4, 0.9 s after the event."]

  choose_event(tab, "The cat stares")
  expect verdict_of(tab)[1] == "It starts at 0:16.6, 0.6 s before the event."
}

test "a description that doesn't fit says what it lacks, and fits once it's cut as advised" {
  tab = open_tab("/")
  choose_event(tab, "Rain on the window")
  expect verdict_of(tab) == [
    "It doesn't fit, and lacks 0.8 s",
    "The short wording needs 2.2 s. The longest free silence near the event in its scene is 1.4 s, at 0:25.2. There's time for 2 words.",
  ]

  expect tab.attribute(css(".gauge span"), "style")?.contains("63%") == true

  tab.type("Short wording", "Rain lashes down.")
  expect outcomes(tab)[3] == "Lacks 0.1 s"
  tab.type("Short wording", "Rain falls.")
  expect outcomes(tab)[3] == "Short"
}

test "a number is given time for each digit, and the script has it as it was written" {
  tab = open_with(Film {
    title: "",
    length: 200,
    sounds: [Sound { id: 1, start: 0, end: 40 }, Sound { id: 2, start: 55, end: 200 }],
    events: [Event { id: 1, at: 40, long: "London, 1984." }],
  })

  expect tab.texts(css(".measure")) == ["5 words · 2.2 s"]
  expect verdict_of(tab) == [
    "It doesn't fit, and lacks 0.7 s",
    "The long wording needs 2.2 s. The longest free silence near the event is 1.5 s, at 0:04.0. There's time for 3 words.",
  ]

  tab.click("Soundtrack")
  enter(tab, "Start of the sound at 0:05.5", "0:06.2")
  tab.click("Script")
  expect tab.texts(css(".script td"))[..3] == ["1", "0:04.0", "2.2 s"]
  expect tab.texts(css(".words")) == ["London, 1984."]
}

test "a freeze is offered only where it would be enough" {
  tab = open_tab("/")
  choose_event(tab, "Rain on the window")
  tab.click("Allow a freeze")
  expect tab.is_checked("May freeze")
  expect verdict_of(tab)[1]
    == "It starts at 0:25.2, 1.4 s after the event. The picture freezes at 0:26.4 for 1.0 s, to let it finish."

  tab.type("Long wording", "")
  tab.type("Short wording", "word ".repeat(12))
  expect verdict_of(tab)[1]
    == "The short wording needs 4.8 s. The longest free silence near the event in its scene is 1.4 s, at 0:25.2, and a freeze can add 3.0 s. There's time for 10 words."
  tab.click("May freeze")
  expect outcomes(tab)[3] == "Lacks 3.4 s" and not tab.is_visible("Allow a freeze")
}

// One sentence runs over two subtitles, which touch at 0:04.
fn sentence_film() -> Film {
  Film {
    title: "",
    length: 100,
    sounds: [
      Sound { id: 1, start: 0, end: 40, text: "If you ever come back here," },
      Sound { id: 2, start: 40, end: 100, text: "I will call the police." },
    ],
    events: [Event { id: 1, at: 30, long: "He steps back in fear.", may_freeze: true }],
  }
}

test "the picture doesn't freeze where two sounds touch, whatever their kinds" {
  var film = sentence_film()
  for edit sound in film.sounds { sound.kind = each(SoundKind.dialogue, SoundKind.protected) }
  tab = open_with(film)
  expect verdict_of(tab) == [
    "It doesn't fit, and lacks 2.2 s",
    "The long wording needs 2.2 s. No silence is free near the event.",
  ]

  expect tab.texts(css(".clock")) == ["0:00.0 / 0:10.0"] and tab.count(css(".sound")) == 2
}

test "it may freeze in a gap of a tenth, and at the film's very start and very end" {
  for (second_start, at, frozen_at) in [
    (41, 30, "0:04.0"), (40, 10, "0:00.0"), (40, 90, "0:10.0"),
  ] {
    var film = sentence_film()
    film.sounds[1].start = second_start
    film.events[0].at = at
    expect verdict_of(open_with(film))[1]
      .ends_with("The picture freezes at {frozen_at} for 2.2 s, to let it finish.")
  }
}

test "marking a surprise stops it from starting early" {
  tab = open_tab("/")
  choose_event(tab, "The cat stares")
  tab.click("Surprise")
  expect verdict_of(tab) == ["The short wording fits", "It starts at 0:17.2, right on the event."]
}

test "importance decides which of two events gets a silence" {
  tab = open_tab("/")
  choose_event(tab, "The cat stares")
  enter(tab, "Seen at", "11")
  expect outcomes(tab)[1..3] == ["Short", "Lacks 1.5 s"]
  expect verdict_of(tab)[1]
    .ends_with("but for the descriptions around it, so try shortening those.")

  tab.click("Essential")
  choose_event(tab, "Nell lights a candle")
  tab.click("Extra")
  expect outcomes(tab)[1].starts_with("Lacks") and outcomes(tab)[2] == "Short"
}

test "a new time moves the event in the story, and one that can't be read changes nothing" {
  tab = open_tab("/")
  enter(tab, "Seen at", "soon")
  expect tab.is_visible("“soon” isn't a time. Write one like 1:02.5, up to three hours.")
  expect tab.value("Seen at") == "0:00.3" and tab.is_disabled("Undo")

  enter(tab, "Seen at", "12.01")
  expect tab.value("Seen at") == "0:12.1" and tab.value("What happens") == "The lighthouse"
  expect tab.texts(css(".event-name"))[..2] == ["Nell lights a candle", "The lighthouse"]
}

test "deleting an event selects the next, until there are none" {
  tab = open_tab("/")
  choose_event(tab, "The cat stares")
  tab.click("Delete event")
  expect tab.value("What happens") == "Rain on the window"
  for _ in 0..8 { tab.click("Delete event") }
  expect tab.is_visible("No events yet")
}

test "an event that lasts can wait for a silence, until it's made an instant again" {
  tab = open_with(rainy_film([Event { ..rain, lasts: 0 }]))
  expect tab.value("Seen until") == "" and outcomes(tab) == ["Lacks 1.8 s"]
  enter(tab, "Seen until", "0:14.9")
  expect outcomes(tab) == ["Lacks 1.8 s"]
  enter(tab, "Seen until", "14.91")
  expect tab.value("Seen until") == "0:15.0"
  expect tab.texts(css(".event-facts")) == ["0:05.0 to 0:15.0 · Useful"]
  expect verdict_of(tab)[1] == "It starts at 0:20.0, 15.0 s after the event is first seen."

  enter(tab, "Seen until", " ")
  expect tab.value("Seen until") == "" and outcomes(tab) == ["Lacks 1.8 s"]
  tab.click("Undo")
  expect tab.value("Seen until") == "0:15.0" and outcomes(tab) == ["Long"]
}

test "“Seen until” is later than “Seen at” by at most a minute, and the film grows to hold it" {
  tab = open_with(rainy_film([Event { ..rain, lasts: 0 }]))
  enter(tab, "Seen until", "0:15")
  for (text, reason) in [
    ("0:05", "“Seen until” has to be later than “Seen at”, which is 0:05.0."),
    ("1:05.1", "“Seen until” can be at most a minute after “Seen at”, which is 0:05.0."),
    ("later", "“later” isn't a time. Write one like 1:02.5, up to three hours."),
  ] {
    enter(tab, "Seen until", text)
    expect tab.is_visible(reason) and tab.value("Seen until") == "0:15.0"
  }

  enter(tab, "Seen until", "1:05")
  expect tab.value("Seen until") == "1:05.0" and tab.value("Length") == "1:05.0"
  enter(tab, "Length", "1:04.9")
  expect tab.is_visible("The film has a sound or an event as late as 1:05.0.")
  expect tab.value("Length") == "1:05.0"
}

test "a new time keeps how long the event lasts, and is refused if that would pass three hours" {
  tab = open_with(rainy_film([Event { ..rain, lasts: 0 }]))
  enter(tab, "Seen until", "0:15")
  enter(tab, "Seen at", "0:55")
  expect tab.value("Seen until") == "1:05.0" and tab.value("Length") == "1:05.0"

  enter(tab, "Seen at", "2:59:50.1")
  expect tab.is_visible("A film can't be over three hours long.")
  expect tab.value("Seen at") == "0:55.0" and tab.value("Length") == "1:05.0"
  enter(tab, "Seen at", "2:59:50")
  expect tab.value("Seen until") == "3:00:00.0"
}

test "the explanation says when a scene change is in the way, and a retimed one refits at once" {
  letter = Event { at: 80, short: "She hides the letter." }
  tab = open_with(with_changes(usual_film(300, [(0, 80)], [letter]), [97]))
  expect verdict_of(tab) == [
    "It doesn't fit, and lacks 0.1 s",
    "The short wording needs 1.8 s. The longest free silence near the event in its scene is 1.7 s, at 0:08.0. There's time for 3 words. A scene change is in the way.",
  ]

  tab.click("Scenes")
  enter(tab, "Time of the scene change at 0:09.7", "0:09.8")
  expect tab.texts(css(".summary li")) == ["1 of 1 placed"]
}

test "a description starts at its “Start at”, until that's cleared" {
  tab = open_with(usual_film(600, [], [boats]))
  expect tab.value("Start at") == ""
  for (text, time, distance) in [
    ("11.41", "0:11.5", "1.5 s after"),
    ("0:25", "0:25.0", "15.0 s after"),
    ("0:04", "0:04.0", "6.0 s before"),
    ("0", "0:00.0", "10.0 s before"),
  ] {
    enter(tab, "Start at", text)
    expect tab.value("Start at") == time
    expect verdict_of(tab)[1] == "It starts at {time}, {distance} the event."
    expect tab.texts(css(".event-facts")) == ["0:10.0 · Useful · Start at {time}"]
  }

  enter(tab, "Start at", "")
  expect verdict_of(tab)[1] == "It starts at 0:10.0, right on the event."
  expect tab.texts(css(".event-facts")) == ["0:10.0 · Useful"]
  tab.click("Undo")
  expect tab.value("Start at") == "0:00.0"
}

test "“Start at” can't be past the film's end, and the film's length can't cut it off" {
  tab = open_with(usual_film(600, [], [boats]))
  enter(tab, "Start at", "0:25")
  for (field, text, reason) in [
    ("Start at", "1:00.1", "“Start at” can't be past the film's end, which is 1:00.0."),
    ("Start at", "soon", "“soon” isn't a time. Write one like 1:02.5, up to three hours."),
    ("Length", "0:20", "The film has a “Start at” as late as 0:25.0."),
  ] {
    enter(tab, field, text)
    expect tab.is_visible(reason)
    expect tab.value("Start at") == "0:25.0" and tab.value("Length") == "1:00.0"
  }

  enter(tab, "Start at", "1:00")
  expect tab.value("Start at") == "1:00.0" and outcomes(tab) == ["Lacks 1.5 s"]
  tab.click("Undo")
  enter(tab, "Length", "0:25")
  expect tab.value("Length") == "0:25.0"
}

test "the explanation names a “Start at”, and counts from it" {
  tab = open_with(lighthouse_film(20))
  expect verdict_of(tab) == [
    "It doesn't fit, and lacks 0.6 s",
    "The short wording needs 2.6 s. You chose 0:02.0. From then, the free silence is 2.0 s. There's time for 4 words.",
  ]

  tab.click("Allow a freeze")
  expect verdict_of(tab)[1]
    == "It starts at 0:02.0, 2.0 s after the event is first seen. The picture freezes at 0:03.6 for 1.0 s, to let it finish."
}

test "and it says why nothing could start then" {
  events = [
    Event { at: 100, note: "Wolf", long: "A wolf.", is_surprise: true, importance: :essential },
    Event { at: 200, long: "Tom leaves." },
    Event { at: 300, note: "Dawn", long: "The sun rises.", importance: :essential },
  ]
  tab = open_with(with_changes(usual_film(600, [(150, 180)], events), [50, 400]))
  choose_event(tab, "Tom leaves.")
  advice = "It would fit but for the descriptions around it, so try shortening those. Or choose another time."
  for (time, reason) in [
    ("0:04.9", "that's outside the event's scene."),
    ("0:09.9", "starting before 0:10.0 could give a surprise away."),
    ("0:10.0", "in story order it comes after “Wolf”. {advice}"),
    ("0:16.0", "there's no silence then."),
    (
      "0:36.0",
      "it would be out of story order: “Dawn” comes later in the story and starts at 0:30.0. Try changing a time or an importance.",
    ),
    ("0:40.1", "that's outside the event's scene. A scene change is in the way."),
  ] {
    enter(tab, "Start at", time)
    expect verdict_of(tab) == [
      "It doesn't fit, and lacks 1.1 s",
      "The long wording needs 1.1 s. You chose {time}, but {reason}",
    ]
  }
}

test "an event can be deleted while its “Start at” is being explained" {
  var film = lighthouse_film(50)
  if each(false, true) { _ = film.add_event(Event { at: 300 }) }
  tab = open_with(film)
  tab.click("Delete event")
  expect tab.is_visible(if film.events.size == 1 { "No events yet" } else { "No words yet" })
  tab.click("Undo")
  choose_event(tab, "Dusk. A lighthouse on a rock.")
  expect verdict_of(tab)[1].ends_with("You chose 0:05.0, but there's no silence then.")
}

// The one silence is from 0:10 to 0:11.5.
fn tight_film(long: Str) -> Film {
  usual_film(600, [(0, 100), (115, 600)], [Event { at: 100, long }])
}

test "a mark that stands alone takes no time, unless it may be spoken" {
  for (wording, measure) in [
    ("Boats — at anchor.", "3 words · 1.5 s"),
    ("Tom & Nell", "3 words · 1.5 s"),
    ("Tom … waits …", "2 words · 1.1 s"),
    ("Quoi ? « Bonjour » !", "2 words · 1.1 s"),
  ] {
    tab = open_with(tight_film(wording))
    expect tab.texts(css(".measure")) == ["Spoken · {measure}"]
    tab.type("Position", "105")
    expect tab.texts(css(".caption")) == [wording]
    tab.click("Script")
    expect tab.texts(css(".script td strong, .words")) == ["0:10.0", wording]
  }
}

test "a wording that has only silent marks is treated as empty" {
  tab = open_with(tight_film("..."))
  expect outcomes(tab) == ["No words yet"] and tab.count(css(".measure")) == 0
  expect tab.texts(css(".event-name")) == ["Untitled event"]

  tab.type("Long wording", "Boats at anchor in the bay.")
  tab.type("Short wording", "— ?")
  expect outcomes(tab) == ["Lacks 1.1 s"]
  expect tab.texts(css(".event-name")) == ["Boats at anchor in the bay."]
}

test "two descriptions that a “Start at” puts out of story order are explained as that" {
  first = Event { at: 100, long: "Boats.", start_at: 400, importance: :essential }
  tom = Event { at: 150, long: "Tom leaves." }
  tab = open_with(usual_film(600, [], [first, tom]))
  choose_event(tab, "Tom leaves.")
  expect verdict_of(tab) == [
    "It doesn't fit, and lacks 1.1 s",
    "The long wording needs 1.1 s. Near the event, it would be out of story order: “Boats.” comes first in the story and starts at 0:40.0. Try changing a time or an importance.",
  ]

  choose_event(tab, "Boats.")
  tab.click("Useful")
  enter(tab, "Start at", "0:25")
  expect verdict_of(tab) == [
    "It doesn't fit, and lacks 0.7 s",
    "The long wording needs 0.7 s. You chose 0:25.0, but it would be out of story order: “Tom leaves.” comes later in the story and starts at 0:15.0. Try changing a time or an importance.",
  ]
}

test "but a “Start at” that's inside a sound is told that there's no silence then" {
  tab = open_tab("/")
  choose_event(tab, "Rain on the window")
  for (time, reason) in [
    (
      "0:33.0",
      "it would be out of story order: “Nell takes the pan” comes later in the story and starts at 0:31.1. Try changing a time or an importance.",
    ),
    ("0:15.0", "there's no silence then."),
    ("0:14.0", "there's no silence then."),
  ] {
    enter(tab, "Start at", time)
    expect verdict_of(tab) == [
      "It doesn't fit, and lacks 2.2 s",
      "The short wording needs 2.2 s. You chose {time}, but {reason}",
    ]
  }
}

test "and one that's merely crowded out is advised to shorten the others" {
  first = Event { at: 100, long: "Rain streaks the window.", importance: :essential }
  tom = Event { at: 110, long: "Tom leaves.", start_at: 110 }
  tab = open_with(usual_film(600, [(0, 100), (130, 600)], [first, tom]))
  choose_event(tab, "Tom leaves.")
  expect verdict_of(tab) == [
    "It doesn't fit, and lacks 1.1 s",
    "The long wording needs 1.1 s. You chose 0:11.0, but in story order it comes after “Rain streaks the window.”. It would fit but for the descriptions around it, so try shortening those. Or choose another time.",
  ]
}

test "two descriptions that have the very same “Start at” are explained as crowding" {
  first = Event { at: 100, long: "Boats.", start_at: 200, importance: :essential }
  tom = Event { at: 150, long: "Tom leaves.", start_at: 200 }
  advice = "It would fit but for the descriptions around it, so try shortening those. Or choose another time."
  tab = open_with(usual_film(600, [], [first, tom]))
  choose_event(tab, "Tom leaves.")
  expect verdict_of(tab) == [
    "It doesn't fit, and lacks 1.1 s",
    "The long wording needs 1.1 s. You chose 0:20.0, but in story order it comes after “Boats.”. {advice}",
  ]

  tab.click("Essential")
  choose_event(tab, "Boats.")
  tab.click("Useful")
  expect verdict_of(tab) == [
    "It doesn't fit, and lacks 0.7 s",
    "The long wording needs 0.7 s. You chose 0:20.0. From then, the free silence is 0.0 s. {advice}",
  ]
}
