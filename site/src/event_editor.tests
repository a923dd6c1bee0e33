import test_tabs { css, open_tab }
import ./film { Event, Film, Sound }
import ./helpers { choose_event, enter, open_with, outcomes, verdict_of }
import ./samples { boats, rain, rainy_film, usual_film }

with test_tabs

test "the editor measures each wording, and says which is spoken and when" {
  tab = open_tab("/")
  choose_event(tab, "Nell lights a candle")
  expect tab.value("Seen at") == "0:10.5"
  expect tab.texts(css(".measure")) == ["13 words · 5.2 s", "Spoken · 6 words · 2.6 s"]
  expect verdict_of(tab)
    == ["The short wording fits", "It starts at 0:11.4, 0.9 s after the event."]

  choose_event(tab, "The cat stares")
  expect verdict_of(tab)[1] == "It starts at 0:16.6, 0.6 s before the event."
}

test "a number is given time for each digit, and the script has it as it was written" {
  tab = open_with(Film {
    title: "",
    length: 200,
    sounds: [Sound { id: 1, start: 0, end: 40 }, Sound { id: 2, start: 55, end: 200 }],
    events: [Event { id: 1, at: 40, long: "London, 1984." }],
  })

  expect tab.texts(css(".measure")) == ["5 words · 2.2 s"]
  expect verdict_of(tab) == [
    "It doesn't fit, and lacks 0.7 s",
    "The long wording needs 2.2 s. The longest free silence near the event is 1.5 s, at 0:04.0. There's time for 3 words.",
  ]

  tab.click("Soundtrack")
  enter(tab, "Start of the sound at 0:05.5", "0:06.2")
  tab.click("Script")
  expect tab.texts(css(".script td"))[..3] == ["1", "0:04.0", "2.2 s"]
  expect tab.texts(css(".words")) == ["London, 1984."]
}

test "marking a surprise stops it from starting early" {
  tab = open_tab("/")
  choose_event(tab, "The cat stares")
  tab.click("Surprise")
  expect verdict_of(tab) == ["The short wording fits", "It starts at 0:17.2, right on the event."]
}

test "importance decides which of two events gets a silence" {
  tab = open_tab("/")
  choose_event(tab, "The cat stares")
  enter(tab, "Seen at", "11")
  expect outcomes(tab)[1..3] == ["Short", "Lacks 1.5 s"]
  expect verdict_of(tab)[1]
    .ends_with("but for the descriptions around it, so try shortening those.")

  tab.click("Essential")
  choose_event(tab, "Nell lights a candle")
  tab.click("Extra")
  expect outcomes(tab)[1].starts_with("Lacks") and outcomes(tab)[2] == "Short"
}

test "a new time moves the event in the story, and one that can't be read changes nothing" {
  tab = open_tab("/")
  enter(tab, "Seen at", "soon")
  expect tab.is_visible("“soon” isn't a time. Write one like 1:02.5, up to three hours.")
  expect tab.value("Seen at") == "0:00.3" and tab.is_disabled("Undo")

  enter(tab, "Seen at", "12.01")
  expect tab.value("Seen at") == "0:12.1" and tab.value("What happens") == "The lighthouse"
  expect tab.texts(css(".event-name"))[..2] == ["Nell lights a candle", "The lighthouse"]
}

test "deleting an event selects the next, until there are none" {
  tab = open_tab("/")
  choose_event(tab, "The cat stares")
  tab.click("Delete event")
  expect tab.value("What happens") == "Rain on the window"
  for _ in 0..8 { tab.click("Delete event") }
  expect tab.is_visible("No events yet")
}

test "an event that lasts can wait for a silence, until it's made an instant again" {
  tab = open_with(rainy_film([Event { ..rain, lasts: 0 }]))
  expect tab.value("Seen until") == "" and outcomes(tab) == ["Lacks 1.8 s"]
  enter(tab, "Seen until", "0:14.9")
  expect outcomes(tab) == ["Lacks 1.8 s"]
  enter(tab, "Seen until", "14.91")
  expect tab.value("Seen until") == "0:15.0"
  expect tab.texts(css(".event-facts")) == ["0:05.0 to 0:15.0 · Useful"]
  expect verdict_of(tab)[1] == "It starts at 0:20.0, 15.0 s after the event is first seen."

  enter(tab, "Seen until", " ")
  expect tab.value("Seen until") == "" and outcomes(tab) == ["Lacks 1.8 s"]
  tab.click("Undo")
  expect tab.value("Seen until") == "0:15.0" and outcomes(tab) == ["Long"]
}

test "“Seen until” is later than “Seen at” by at most a minute, and the film grows to hold it" {
  tab = open_with(rainy_film([Event { ..rain, lasts: 0 }]))
  enter(tab, "Seen until", "0:15")
  for (text, reason) in [
    ("0:05", "“Seen until” has to be later than “Seen at”, which is 0:05.0."),
    ("1:05.1", "“Seen until” can be at most a minute after “Seen at”, which is 0:05.0."),
    ("later", "“later” isn't a time. Write one like 1:02.5, up to three hours."),
  ] {
    enter(tab, "Seen until", text)
    expect tab.is_visible(reason) and tab.value("Seen until") == "0:15.0"
  }

  enter(tab, "Seen until", "1:05")
  expect tab.value("Seen until") == "1:05.0" and tab.value("Length") == "1:05.0"
  enter(tab, "Length", "1:04.9")
  expect tab.is_visible("The film has a sound or an event as late as 1:05.0.")
  expect tab.value("Length") == "1:05.0"
}

test "a new time keeps how long the event lasts, and is refused if that would pass three hours" {
  tab = open_with(rainy_film([Event { ..rain, lasts: 0 }]))
  enter(tab, "Seen until", "0:15")
  enter(tab, "Seen at", "0:55")
  expect tab.value("Seen until") == "1:05.0" and tab.value("Length") == "1:05.0"

  enter(tab, "Seen at", "2:59:50.1")
  expect tab.is_visible("A film can't be over three hours long.")
  expect tab.value("Seen at") == "0:55.0" and tab.value("Length") == "1:05.0"
  enter(tab, "Seen at", "2:59:50")
  expect tab.value("Seen until") == "3:00:00.0"
}

test "a description starts at its “Start at”, until that's cleared" {
  tab = open_with(usual_film(600, [], [boats]))
  expect tab.value("Start at") == ""
  for (text, time, distance) in [
    ("11.41", "0:11.5", "1.5 s after"),
    ("0:25", "0:25.0", "15.0 s after"),
    ("0:04", "0:04.0", "6.0 s before"),
    ("0", "0:00.0", "10.0 s before"),
  ] {
    enter(tab, "Start at", text)
    expect tab.value("Start at") == time
    expect verdict_of(tab)[1] == "It starts at {time}, {distance} the event."
    expect tab.texts(css(".event-facts")) == ["0:10.0 · Useful · Start at {time}"]
  }

  enter(tab, "Start at", "")
  expect verdict_of(tab)[1] == "It starts at 0:10.0, right on the event."
  expect tab.texts(css(".event-facts")) == ["0:10.0 · Useful"]
  tab.click("Undo")
  expect tab.value("Start at") == "0:00.0"
}

test "“Start at” can't be past the film's end, and the film's length can't cut it off" {
  tab = open_with(usual_film(600, [], [boats]))
  enter(tab, "Start at", "0:25")
  for (field, text, reason) in [
    ("Start at", "1:00.1", "“Start at” can't be past the film's end, which is 1:00.0."),
    ("Start at", "soon", "“soon” isn't a time. Write one like 1:02.5, up to three hours."),
    ("Length", "0:20", "The film has a “Start at” as late as 0:25.0."),
  ] {
    enter(tab, field, text)
    expect tab.is_visible(reason)
    expect tab.value("Start at") == "0:25.0" and tab.value("Length") == "1:00.0"
  }

  enter(tab, "Start at", "1:00")
  expect tab.value("Start at") == "1:00.0" and outcomes(tab) == ["Lacks 1.5 s"]
  tab.click("Undo")
  enter(tab, "Length", "0:25")
  expect tab.value("Length") == "0:25.0"
}

// The one silence is from 0:10 to 0:11.5.
fn tight_film(long: Str) -> Film {
  usual_film(600, [(0, 100), (115, 600)], [Event { at: 100, long }])
}

test "a mark that stands alone takes no time, unless it may be spoken" {
  for (wording, measure) in [
    ("Boats — at anchor.", "3 words · 1.5 s"),
    ("Tom & Nell", "3 words · 1.5 s"),
    ("Tom … waits …", "2 words · 1.1 s"),
    ("Quoi ? « Bonjour » !", "2 words · 1.1 s"),
  ] {
    tab = open_with(tight_film(wording))
    expect tab.texts(css(".measure")) == ["Spoken · {measure}"]
    tab.type("Position", "105")
    expect tab.texts(css(".caption")) == [wording]
    tab.click("Script")
    expect tab.texts(css(".script td strong, .words")) == ["0:10.0", wording]
  }
}

test "a wording that has only silent marks is treated as empty" {
  tab = open_with(tight_film("..."))
  expect outcomes(tab) == ["No words yet"] and tab.count(css(".measure")) == 0
  expect tab.texts(css(".event-name")) == ["Untitled event"]

  tab.type("Long wording", "Boats at anchor in the bay.")
  tab.type("Short wording", "— ?")
  expect outcomes(tab) == ["Lacks 1.1 s"]
  expect tab.texts(css(".event-name")) == ["Boats at anchor in the bay."]
}
