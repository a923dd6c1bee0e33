import random
import test_tabs { BrowserTab, css, open_blank_tab, open_tab }
import ./film { Event, read_film }
import ./helpers { choose_event, drawn_times, enter, open_with, type_dialogue }
import ./samples { usual_film, with_changes }

with test_tabs

// Only Chromium has an undo of its own, and measuring something moves a test there.
fn open_in_chromium(film: Film) -> BrowserTab {
  tab = open_with(film)
  _ = tab.bounding_box(css("#track"))
  tab
}

fn saved_film(tab: BrowserTab) -> Film {
  read_film(tab.stored(:local, "film") else "") else panic("the saved film can't be read")
}

test "typing in one field is one edit, and is undone in one step" {
  tab = open_tab("/")
  for text in ["D", "Du", "Dusk."] { tab.type("Short wording", text) }
  choose_event(tab, "The cat stares")
  tab.type("Short wording", "A cat.")

  tab.click("Undo")
  expect tab.value("Short wording") == "Her cat stares."
  choose_event(tab, "The lighthouse")
  expect tab.value("Short wording") == "Dusk."
  tab.click("Undo")
  expect tab.value("Short wording") == "Dusk. A lighthouse on a rock." and tab.is_disabled("Undo")
  tab.click("Redo")
  expect tab.value("Short wording") == "Dusk."

  tab.type("Short wording", "Dawn.")
  expect tab.is_disabled("Redo")
  tab.click("Undo")
  expect tab.value("Short wording") == "Dusk."
}

test "the Undo key takes back a sound that was just added, and not the correction before it" {
  tab = open_in_chromium(Film { title: "" })
  type_dialogue(tab, "0:04 - 0:07 Who's there?")
  tab.click("Use these times")
  tab.click("Events")
  tab.type("Position", "70")
  tab.click("Mark event at 0:07.0")
  tab.type("Long wording", "Boats at anchor.")
  tab.click("Soundtrack")
  enter(tab, "End of the sound at 0:04.0", "0:09.5")

  tab.click("Protect a sound")
  tab.press("ctrl+z")
  expect tab.count(css(".sound")) == 1 and tab.value("End of the sound at 0:04.0") == "0:09.5"
  expect drawn_times(tab, ".cue", 600) == [(95, 110)]
  tab.press("ctrl+shift+z")
  expect tab.count(css(".sound")) == 2 and tab.value("End of the sound at 0:04.0") == "0:09.5"
}

test "the Undo key takes back a new event or scene change, and not the typing before it" {
  tab = open_in_chromium(Film { title: "" })
  tab.type("Film title", "Harbor")
  tab.click("Mark event at 0:00.0")
  tab.press("ctrl+z")
  expect tab.is_visible("No events yet") and tab.value("Film title") == "Harbor"

  tab.type("Position", "100")
  tab.press("s")
  tab.type("Name of the scene at 0:10.0", "Kitchen")
  tab.type("Position", "300")
  tab.press("s")
  tab.press("ctrl+z")
  expect tab.count(css(".scene-table .time-field")) == 1
  expect tab.value("Name of the scene at 0:10.0") == "Kitchen"
}

test "a wording that's typed over on a later visit comes back" {
  tab = open_in_chromium(Film { title: "" })
  tab.click("Mark event at 0:00.0")
  tab.type("Long wording", "Boats at anchor in the bay.")
  for control in ["Play it in context", "Script", "Events"] { tab.click(control) }
  tab.type("Long wording", "x")

  by_key = each(false, true)
  for (button, key, wording) in [
    ("Undo", "ctrl+z", "Boats at anchor in the bay."),
    ("Undo", "ctrl+z", ""),
    ("Redo", "ctrl+shift+z", "Boats at anchor in the bay."),
    ("Redo", "ctrl+shift+z", "x"),
  ] {
    if by_key { tab.press(key) } else { tab.click(button) }
    expect tab.value("Long wording") == wording
  }
}

test "the Undo key never changes the film from within a dialog" {
  tab = open_in_chromium(Film { title: "" })
  tab.type("Film title", "Harbor")
  enter(tab, "Length", "2:00")
  tab.click("Soundtrack")
  saved = tab.stored(:local, "film")
  dialog = each("Paste dialogue", "Help", "New film")
  tab.click(dialog)
  if dialog == "Paste dialogue" { tab.type("Dialogue times", "1 - 2 Hi") }
  for key in ["ctrl+z", "ctrl+shift+z", "ctrl+z"] {
    for _ in 0..12 {
      tab.press(key)
      expect tab.stored(:local, "film") == saved
    }
  }

  tab.press("escape")
  expect tab.value("Film title") == "Harbor" and tab.value("Length") == "2:00.0"
}

test "a time that hasn't been entered is all that the keys undo and redo" {
  tab = open_in_chromium(Film { title: "" })
  tab.type("Film title", "Harbor")
  tab.type("Length", "2:00")
  for (key, length) in [
    ("ctrl+shift+z", "2:00"), ("ctrl+z", "1:00.0"), (each("ctrl+shift+z", "ctrl+y"), "2:00"),
  ] {
    tab.press(key)
    expect tab.value("Length") == length and saved_film(tab) == Film { title: "Harbor" }
  }

  tab.press(each("enter", "tab"))
  expect tab.value("Length") == "2:00.0"
  tab.press("ctrl+z")
  expect tab.value("Length") == "1:00.0" and saved_film(tab) == Film { title: "Harbor" }
}

test "the nudges of one pin are one edit, and so is the setting of one slider" {
  tab = open_in_chromium(usual_film(600, [], [Event { at: 100 }, Event { at: 200 }]))
  for (pin, nudges) in [("#pin-1", 3), ("#pin-2", 2)] {
    tab.click(css(pin))
    for _ in 0..nudges { tab.press("right") }
  }

  for times in [[103, 202], [103, 200], [100, 200]] {
    expect saved_film(tab).events.map(event => Int(event.at)) == times
    tab.press("ctrl+z")
  }

  tab.click("Limits")
  tab.type("Start before an event by up to", "10")
  tab.type("Start after an event by up to", "30")
  tab.press("ctrl+z")
  expect tab.texts(css(".amount"))[1..3] == ["1.0 s", "5.0 s"]
}

test "each slide of a finger is undone by itself" {
  tab = open_blank_tab()
  tab.add_touch_screen()
  tab.visit("/")
  slider = tab.bounding_box("Speaking rate")
  for (from, to) in [(slider.width / 2.0, slider.width), (slider.width - 8.0, 0.0)] {
    tab.finger_down("Speaking rate", from, slider.height / 2.0)
    tab.finger_move("Speaking rate", to, slider.height / 2.0)
    tab.finger_up()
  }

  expect tab.value("Speaking rate") == "80"
  tab.click("Undo")
  expect tab.value("Speaking rate") == "240"
}

test "a finger's slide is an edit of its own, though the focus stays in a field" {
  tab = open_blank_tab()
  tab.add_touch_screen()
  tab.visit("/")
  tab.type("Film title", "Low")
  slider = tab.bounding_box("Speaking rate")
  tab.finger_down("Speaking rate", slider.width / 2.0, slider.height / 2.0)
  tab.finger_move("Speaking rate", slider.width, slider.height / 2.0)
  tab.finger_up()
  expect tab.is_focused("Film title")
  tab.press("s")
  for (title, rate) in [("Lows", "240"), ("Low", "240"), ("Low", "160")] {
    expect tab.value("Film title") == title and tab.value("Speaking rate") == rate
    tab.press("ctrl+z")
  }
}

test "a time that's refused isn't an edit, so Redo still works" {
  tab = open_with(with_changes(usual_film(600, [], []), [200, 400]))
  tab.type("Film title", "Harbor")
  tab.click("Undo")
  tab.click("Scenes")
  enter(tab, "Time of the scene change at 0:40.0", "0:20")
  expect tab.is_visible("There's already a scene change at 0:20.0.")
  tab.click("Redo")
  expect tab.value("Film title") == "Harbor"
}

test "clicking Undo while a field holds a bad time refuses it, and takes back the edit before" {
  tab = open_in_chromium(Film { title: "" })
  tab.type("Film title", "Harbor")
  tab.type("Length", "soon")
  tab.click("Undo")
  expect tab.is_visible("“soon” isn't a time. Write one like 1:02.5, up to three hours.")
  expect tab.value("Film title") == "" and tab.value("Length") == "1:00.0"
}

test "a paste that replaces a sound that was protected by hand is one edit" {
  tab = open_with(Film { title: "" })
  tab.click("Soundtrack")
  tab.click("Protect a sound")
  tab.type("Words of the sound at 0:00.0", "Bang")
  type_dialogue(tab, "4 - 7 Hello")
  tab.click("Replace the 1 sound already there")
  tab.click("Use these times")
  expect tab.texts(css(".sound")) == ["Hello"]
  tab.click("Undo")
  expect tab.texts(css(".sound")) == ["Bang"]
}

type Edit =
  | title
  | wording
  | sound_words
  | scene_name
  | sound_end
  | start_at
  | rate
  | nudge
  | surprise
  | new_event
  | new_sound
  | new_scene

type Way = key | button
type Step = make(Edit) | type_a_time | undo(Way) | redo(Way)

// Each run has one kind of edit twice running, among steps of any kind, and ends with the keys.
// They're drawn from a seed, since Chromium would take minutes over the usual number of runs.
fn steps_around(kind: Edit) -> List<Step> {
  var rng = random.new(Int(kind))
  others: List<Step> = [:type_a_time, :undo(:key), :undo(:button), :redo(:key), :redo(:button)]
  choices = Edit.all.map(it => Step.make(it)) + others + others
  List.filled_by(10, _ => choices[rng.below(choices.size)])
    + List.filled(2, Step.make(kind))
    + List.filled(4, Step.undo(:key))
    + List.filled(4, Step.redo(:key))
}

// It begins by leaving whatever has the focus, and `number` makes it differ from every other edit.
fn make_edit(tab: BrowserTab, kind: Edit, number: Int) {
  tab.click(match kind {
    :sound_words | :sound_end | :new_sound => "Soundtrack"
    :scene_name | :new_scene => "Scenes"
    else => "Events"
  })

  match kind {
    :title => tab.type("Film title", "T{number}")
    :wording => tab.type("Long wording", "W{number}")
    :sound_words => tab.type("Words of the sound at 0:04.0", "S{number}")
    :scene_name => tab.type("Name of the scene at 0:50.0", "N{number}")
    :sound_end => enter(tab, "End of the sound at 0:04.0", "{10 + number}")
    :start_at => enter(tab, "Start at", "{10 + number}")
    :rate => tab.type("Speaking rate", "{165 + number * 5}")
    :nudge => for _ in 0..2 { tab.press_in(css(".pin[aria-current=true]"), "right") }
    :surprise => tab.click("Surprise")
    :new_event | :new_scene => {
      tab.type("Position", "{100 + number}")
      tab.press(if kind == :new_event { "m" } else { "s" })
    }
    :new_sound => tab.click("Protect a sound")
  }
}

test "one Undo takes back just the latest edit, and one Redo just the latest Undo" {
  set_time_limit(5m)
  film = with_changes(usual_film(600, [(40, 70)], [Event { at: 70 }]), [500])
  tab = open_in_chromium(film)
  var versions: List<Film> = [film], current = 0, edits = 0
  for step in steps_around(each(Edit.all)) {
    match step {
      :make(kind) => {
        edits += 1
        make_edit(tab, kind, edits)
        expect saved_film(tab) != versions[current]
        versions.truncate(current + 1)
        versions.push(saved_film(tab))
        current += 1
      }
      :type_a_time => {
        tab.type("Length", "2:0")
        tab.press("ctrl+z")
      }
      :undo(way) => {
        if way == :key { tab.press("ctrl+z") } else if current > 0 { tab.click("Undo") }
        current = max(current - 1, 0)
      }
      :redo(way) => {
        has_undone = current + 1 < versions.size
        if way == :key { tab.press("ctrl+shift+z") } else if has_undone { tab.click("Redo") }
        if has_undone { current += 1 }
      }
    }

    expect saved_film(tab) == versions[current]
    expect tab.value("Film title") == versions[current].title and tab.value("Length") == "1:00.0"

    // Leaving that field mustn't enter the typing that was taken back.
    if step == :type_a_time { tab.focus("Play") }
  }
}
