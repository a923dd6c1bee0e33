import test_tabs { css, open_tab, wait }
import ./film { Event }
import ./helpers { choose_event, open_with, outcomes }
import ./samples { film_with, harbor_film, with_changes, words_to_say }

with test_tabs

test "the preview plays narration, dialogue and sounds in turn" {
  tab = open_tab("/")
  expect tab.texts(css(".clock")) == ["0:00.0 / 1:14.5"]
  expect tab.texts(css(".picture p")) == ["The Keeper's Birthday"]

  tab.click("Play")
  wait(1550ms)
  expect tab.texts(css(".picture p")) == ["The lighthouse"]
  expect tab.texts(css(".said")) == ["Dusk.", "A", "white", "lighthouse"]
  wait(5s)
  expect tab.texts(css(".caption")) == ["RADIO: Rockall, Malin. Gale eight, rain later."]
  wait(8s)
  expect tab.texts(css(".caption")) == ["[Foghorn]"]

  tab.click("Pause")
  wait(5s)
  expect tab.texts(css(".clock")) == ["0:14.5 / 1:14.5"]
}

test "words that a dash joins light up one at a time, and read as they were written" {
  tab = open_tab("/")
  tab.type("Long wording", "Dusk—a rock—a tower.")
  tab.type("Position", "7")
  expect tab.texts(css(".said")) == ["Dusk—", "a"]
  expect tab.texts(css(".caption")) == ["Dusk—a rock—a tower."]
}

test "a mark that stands alone lights up with a word, and doesn't hold up the next" {
  tab = open_tab("/")
  tab.type("Long wording", "« Dusk » — a rock …")
  for (position, said) in [(3, "« Dusk » —"), (7, "« Dusk » — a"), (11, "« Dusk » — a rock …")] {
    tab.type("Position", "{position}")
    expect tab.texts(css(".said")).join(" ") == said
  }
}

test "a number lights up whole, and the next word waits for all of its digits" {
  tab = open_tab("/")
  tab.type("Long wording", "In 1984, at dusk.")

  // The description starts at 0.3 s, and each word or digit takes 0.375 s.
  for (position, said) in [(6, "In"), (7, "In 1984,"), (21, "In 1984,"), (22, "In 1984, at")] {
    tab.type("Position", "{position}")
    expect tab.texts(css(".said")).join(" ") == said
  }

  expect tab.texts(css(".caption")) == ["In 1984, at dusk."]
}

test "each word lights up once there has been time for those before it" {
  words: List<Text> = [each("Go", "7", "221B"), each("on", "1984,", "25-year-old"), "now", "10"]
  tab = open_with(film_with([], [Event { at: 0, long: words.join(" ") }]))
  for done in 1..words.size {
    due = words_to_say(words[..done].join(" ")) * 5
    tab.type("Position", "{due - 1}")
    expect tab.texts(css(".said")) == words[..done]
    tab.type("Position", "{due}")
    expect tab.texts(css(".said")) == words[..done + 1]
  }
}

test "during a freeze the film's clock stops, and the narrator goes on" {
  tab = open_tab("/")
  tab.type("Position", "425")
  expect tab.texts(css(".overlay > span")) == ["Film 0:42.1", "The door", "Frozen, 1.1 s left"]
  expect tab.texts(css(".caption")) == ["The whole village, in paper hats."]

  tab.type("Position", "440")
  expect tab.texts(css(".overlay > span")) == ["Film 0:42.5", "The door"]
  expect tab.texts(css(".caption")) == ["ALL: Happy birthday, Nell!"]
}

test "playing stops at the end, and Play then starts again" {
  tab = open_tab("/")
  tab.type("Position", "740")
  tab.click("Play")
  wait(2s)
  expect tab.texts(css(".clock")) == ["1:14.5 / 1:14.5"]
  tab.click("Play")
  wait(1050ms)
  expect tab.texts(css(".clock")) == ["0:01.0 / 1:14.5"]
}

test "a description is played with a run-up, and choosing another doesn't interrupt it" {
  tab = open_tab("/")
  choose_event(tab, "Tom's cake")
  expect tab.texts(css(".film-time")) == ["Film 0:50.5"]
  tab.click("Play it in context")
  choose_event(tab, "The lighthouse")
  wait(1050ms)
  expect tab.texts(css(".film-time")) == ["Film 0:49.5"]
}

test "an event is marked in film time, ready to be written" {
  tab = open_tab("/")
  tab.type("Position", "715")
  tab.click("Play")
  tab.click("Mark event at 1:10.0")
  expect tab.value("Seen at") == "1:10.0" and tab.is_focused("What happens")
  expect outcomes(tab).last() == "No words yet" and tab.is_visible("Play")
}

test "the preview names the scene whose picture is showing, and only that scene's events" {
  tab = open_with(with_changes(harbor_film(), [250]))
  for (position, scene, on_screen) in [
    (87, "Scene 1", "She hides the letter."),
    (93, "Scene 1", "She hides the letter."),
    (97, "Scene 1", "She hides the letter."),
    (98, "The harbor", "Boats at anchor."),
    (103, "The harbor", "Boats at anchor."),
    (274, "The harbor", "Boats at anchor."),
    (275, "Scene 3", "Test"),
  ] {
    tab.type("Position", "{position}")
    expect tab.texts(css(".scene-name, .picture p")) == [scene, on_screen]
  }

  expect tab.count(css(".scene-name")) == 1 and not tab.is_visible("On screen")
  expect open_with(film_with([], [])).count(css(".scene-name")) == 0
}

test "choosing an event that opens a scene shows it, and not the freeze before the change" {
  tab = open_with(harbor_film())
  choose_event(tab, "Boats at anchor.")
  expect tab.texts(css(".scene-name, .picture p, .clock"))
    == ["The harbor", "Boats at anchor.", "0:09.8 / 0:32.5"]
}

test "an event that's marked during a freeze before a change is in the scene that's showing" {
  tab = open_with(harbor_film())
  tab.type("Position", "93")
  tab.click("Mark event at 0:08.7")
  expect tab.value("Seen at") == "0:08.7"
}
