import test_tabs { css, open_tab }
import ./helpers { enter, open_with, type_dialogue }
import ./samples { busy_film, long_film }

with test_tabs

test "the example's events are listed in story order, with what became of each" {
  tab = open_tab("/")
  expect tab.texts(css(".event-name"))[..3]
    == ["The lighthouse", "Nell lights a candle", "The cat stares"]
  expect tab.texts(css(".event-facts"))[5] == "0:41.0 · Essential · Surprise"
  expect tab.texts(css(".event-facts"))[7] == "0:59.2 to 1:05.2 · Useful"
  expect tab.texts(css(".scene")) == ["The rock", "The kitchen", "The door", "The rock at night"]
  expect tab.texts(css(".event-row .badge"))
    == ["Long", "Short", "Long", "Lacks 0.8 s", "Long", "Freeze 1.5 s", "Short", "Long", "Long"]
}

test "a volunteer takes a new film from its dialogue to its script" {
  tab = open_tab("/")
  tab.click("New film")
  type_dialogue(tab, "0 4 Hello there\n4.1 12 And hello to you\n20 25 [Thunder]")
  tab.click("Use these times")

  tab.click("Events")
  tab.type("Position", "40")
  tab.click("Mark event at 0:04.0")
  tab.type("Short wording", "He drops the cup.")
  tab.click("Allow a freeze")
  tab.type("Position", "300")
  tab.click("Mark event at 0:28.2")
  tab.type("Long wording", "Lightning.")

  tab.click("Script")
  expect tab.texts(css(".script td strong")) == ["0:04.0", "0:30.0"]
  expect tab.texts(css(".freeze-note")) == ["Freeze the picture at film time 0:04.0 for 1.8 s"]
  expect tab.texts(css(".words")) == ["He drops the cup.", "Lightning."]
}

test "the example in README.md gives the script that's shown there" {
  tab = open_tab("/")
  tab.click("New film")
  type_dialogue(tab, "0:04 - 0:07.5 Who's there?\n0:09 - 0:11 [Three slow knocks]")
  tab.click("Use these times")

  tab.click("Events")
  tab.click("Mark event at 0:00.0")
  enter(tab, "Seen at", "0:07")
  tab.type("Long wording", "Nell creeps to the door with a pan.")
  tab.type("Short wording", "Nell creeps closer.")
  tab.click("Mark event at 0:00.0")
  enter(tab, "Seen at", "0:10")
  tab.type("Long wording", "A wolf.")
  tab.click("Surprise")

  tab.click("Script")
  tab.click("Copy")
  expect tab.copied() == """
    Untitled film: audio description script
    Read at 160 words a minute. The film runs for 1:00.0, with no freezes.

    1. 0:11.0, for 3.3 s
       (After [Three slow knocks])
       Nell creeps to the door with a pan.

    2. 0:14.3, for 1.1 s
       A wolf.

    """
}

test "every step fits a phone" {
  tab = open_tab("/")
  tab.resize(360, 740)
  for step in ["Soundtrack", "Scenes", "Events", "Script"] {
    tab.click(step)
    expect not tab.overflows_horizontally(css("html"))
    expect not tab.overflows_horizontally(css("[role=tablist]"))
  }
}

test "a printout has just the script" {
  tab = open_tab("/")
  tab.click("Script")
  tab.set_printing(true)
  expect tab.count(css(".words")) == 8 and tab.is_visible("Not in the script")
  for part in [".top-bar", ".welcome", ".preview", ".timeline", "[role=tablist]"] {
    expect not tab.is_visible(css(part))
  }
}

test "a half-hour film can be edited, and its whole script printed" {
  set_time_limit(120s)
  tab = open_with(long_film(30))
  expect tab.count(css(".event-row")) == 300
  tab.type("Long wording", "Dawn.")
  tab.click("Script")
  tab.set_printing(true)
  expect tab.texts(css(".words"))[0] == "Dawn."
  expect tab.count(css(".words")) + tab.count(css(".omissions li")) == 300
}

// A page test's clock is simulated, so how long this takes has to be measured by hand.
test "a film with fifteen scenes and many events that last is refitted at a key" {
  set_time_limit(120s)
  tab = open_with(busy_film())
  expect [".sound", ".scene", ".pin", ".stay"].map(it => tab.count(css(it))) == [180, 15, 100, 34]
  tab.type("Long wording", "Dawn.")
  expect tab.texts(css(".cue"))[0] == "Dawn."
}

test "no run of clicks and keys breaks the page" {
  set_time_limit(5m)
  open_tab("/").run_random_steps(150)
}
