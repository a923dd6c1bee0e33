import test_tabs { BrowserTab, TestFile, css, open_tab }
import ./exports { Format, write_as }
import ./film { Event }
import ./helpers { enter, open_file, open_with, outcomes }
import ./plan { fit }
import ./samples { harbor_film, usual_film, with_changes }

with test_tabs

fn download_all(tab: BrowserTab) -> List<TestFile> {
  tab.click("Script")
  for format in Format.all {
    tab.click("Download")
    tab.click(format.label)
  }

  tab.downloads()
}

test "the script is copied, and downloaded in each format" {
  tab = open_tab("/")
  files = download_all(tab)
  expect files.map(file => file.name)
    == ["txt", "csv", "vtt"].map(ending => "The Keeper's Birthday.{ending}")
  expect files[0].text().contains("6. 0:54.9, for 1.5 s (film time 0:53.4)")
  expect files[1].text().contains("Film time")
  expect files[2].text().contains("00:00:54.900 --> 00:00:56.400\nA sagging cake.")

  tab.click("Copy")
  expect tab.copied() == files[0].text()
}

test "a new film starts empty on the first step, and can be undone" {
  tab = open_tab("/")
  tab.type("Position", "300")
  tab.click("New film")
  expect tab.is_visible("No dialogue yet")
  expect tab.texts(css(".summary li, .clock")) == ["0:00.0 / 1:00.0", "0 of 0 placed"]
  tab.click("Script")
  expect tab.is_visible("Nothing has been placed yet.")
  tab.click("Undo")
  expect tab.value("Film title") == "The Keeper's Birthday"
}

test "work is replaced only after asking, and a saved copy brings it back" {
  tab = open_tab("/")
  tab.type("Speaking rate", "120")
  before = outcomes(tab)
  tab.click("Save a copy")
  tab.click("New film")
  tab.click("Cancel")
  expect outcomes(tab) == before

  tab.click("New film")
  tab.click("Replace it")
  expect tab.value("Speaking rate") == "160"
  open_file(tab, tab.downloads()[0].body)
  tab.click("Events")
  expect outcomes(tab) == before and tab.value("Speaking rate") == "120"
}

test "scene changes, “Seen until” and “Start at” are kept by the browser, and in a saved copy" {
  tab = open_with(with_changes(usual_film(600, [], [Event { at: 50 }]), [200, 400]))
  enter(tab, "Seen until", "1:05")
  enter(tab, "Start at", "0:25")
  tab.click("Scenes")
  tab.type("Name of the scene at 0:40.0", "The harbor")
  if each(true, false) {
    tab.reload()
  } else {
    tab.click("Save a copy")
    tab.click("New film")
    tab.click("Replace it")
    open_file(tab, tab.downloads()[0].body)
  }

  tab.click("Events")
  expect tab.value("Seen until") == "1:05.0" and tab.value("Length") == "1:05.0"
  expect tab.value("Start at") == "0:25.0"
  tab.click("Scenes")
  expect ["0:20.0", "0:40.0"].map(at => tab.value("Name of the scene at {at}"))
    == ["", "The harbor"]
}

test "a film that has only a title isn't replaced without asking" {
  tab = open_tab("/")
  tab.click("New film")
  tab.type("Film title", "Low Tide")
  tab.click("New film")
  expect tab.is_visible("Replace “Low Tide”?")
}

test "whatever has been set, and whatever would replace it, the page asks first" {
  set_time_limit(5m)
  tab = open_tab("/")
  if each(true, false) { tab.click("New film") }
  (field, text) = each(("Film title", "Low Tide"), ("Length", "9:00"), ("Speaking rate", "120"))
  enter(tab, field, text)
  before = tab.value(field)
  match each("new", "open", "example") {
    "new" => tab.click("New film")
    "open" => open_file(tab, empty_copy.bytes)
    else => {
      tab.click("Help")
      tab.click("Open the example")
    }
  }

  tab.click("Cancel")
  expect tab.value(field) == before
}

test "a file that was changed by hand can be added to, whatever its ids are" {
  tab = open_tab("/")
  open_file(
    tab,
    `{"title":"","length":600,"sounds":[],"events":[{"id":9223372036854775807,"at":0}]}`.bytes,
  )
  tab.click("Mark event at 0:00.0")
  expect tab.count(css(".event-row")) == 2
}

test "a file that isn't a film changes nothing" {
  tab = open_tab("/")
  open_file(tab, "0:01 - 0:02 Hello".bytes)
  expect tab.is_visible("That isn't a film that was saved here. For subtitles, use Paste dialogue.")
  expect tab.is_disabled("Undo")
}

test "another program's file that has a title changes nothing, and nothing is asked" {
  tab = open_tab("/")
  tab.type("Film title", "Low Tide")
  before = outcomes(tab)
  open_file(tab, `{"title":"Package","version":"1.0"}`.bytes)
  expect tab.is_visible("That isn't a film that was saved here. For subtitles, use Paste dialogue.")
  expect not tab.is_visible("Replace it")
  expect tab.value("Film title") == "Low Tide" and outcomes(tab) == before
}

// A copy of a film with no sounds and no events, as the page has always saved it.
const empty_copy = `{"title":"Other","length":900,"pace":{"words_per_minute":160,"breath":3},`
  + `"limits":{"early":20,"late":50,"longest_freeze":30},"sounds":[],"events":[]}`

test "a saved copy of a film that has no sounds and no events opens" {
  tab = open_tab("/")
  open_file(tab, empty_copy.bytes)
  expect tab.value("Film title") == "Other" and tab.value("Length") == "1:30.0"
}

// This copy, and its downloads, were made before the page had scenes or events that last.
const old_copy = `{"title":"Old","length":100,"pace":{"words_per_minute":120,"breath":0},`
  + `"limits":{"early":20,"late":50,"longest_freeze":30},"sounds":[`
  + `{"id":1,"start":0,"end":20,"kind":"dialogue","text":"Line"},`
  + `{"id":2,"start":30,"end":70,"kind":"dialogue","text":"Line"}],"events":[`
  + `{"id":1,"at":19,"note":"","long":"","short":"She hides the letter.",`
  + `"importance":"useful","is_surprise":false,"may_freeze":true},`
  + `{"id":2,"at":75,"note":"","long":"A gull lands.","short":"",`
  + `"importance":"useful","is_surprise":false,"may_freeze":false},`
  + `{"id":3,"at":99,"note":"Credits","long":"","short":"a b c d e f g h",`
  + `"importance":"useful","is_surprise":false,"may_freeze":false}]}`

test "an older copy opens, and gives the downloads that it gave then" {
  tab = open_tab("/")
  open_file(tab, old_copy.bytes)
  tab.click("Scenes")
  expect tab.is_visible("No scene changes yet")
  files = download_all(tab)
  expect files[0].text() == """
    Old: audio description script
    Read at 120 words a minute. The film runs for 0:11.0, with 1.0 s frozen. Start times include the freezes, and film times don't.

    1. 0:02.0, for 2.0 s
       (After “Line”)
       She hides the letter.
       (Freeze the picture at film time 0:03.0 for 1.0 s)

    2. 0:08.5, for 1.5 s (film time 0:07.5)
       (0.5 s after “Line”)
       A gull lands.

    Not in the script
    - Credits, at film time 0:09.9, lacks 3.0 s.

    """
  expect files[1].text()
    == "\u{feff}Cue,Start,Film time,Length,Prompt,Narration,Note\r\n"
      + "1,0:02.0,0:02.0,2.0 s,After “Line”,She hides the letter.,"
      + "Freeze the picture at film time 0:03.0 for 1.0 s\r\n"
      + "2,0:08.5,0:07.5,1.5 s,0.5 s after “Line”,A gull lands.,\r\n"
      + ",,,,,,\"Not in the script: Credits, at film time 0:09.9, lacks 3.0 s.\"\r\n"
  expect files[2].text() == """
    WEBVTT

    NOTE Read at 120 words a minute. The film runs for 0:11.0, with 1.0 s frozen. Start times include the freezes, and film times don't.

    NOTE Freeze the picture at film time 0:03.0 for 1.0 s

    1
    00:00:02.000 --> 00:00:04.000
    She hides the letter.

    2
    00:00:08.500 --> 00:00:10.000
    A gull lands.

    NOTE Not in the script: Credits, at film time 0:09.9, lacks 3.0 s.

    """
}

// This one, and its spreadsheet, were made before the page had “Start at”.
const harbor_copy = `{"title":"Test","length":300,"pace":{"words_per_minute":160,"breath":3},`
  + `"limits":{"early":20,"late":50,"longest_freeze":30},"sounds":[`
  + `{"id":1,"start":0,"end":80,"kind":"dialogue","text":"Line"},`
  + `{"id":2,"start":88,"end":200,"kind":"dialogue","text":"Line"}],"events":[`
  + `{"id":1,"at":80,"lasts":0,"note":"","long":"She folds the letter and hides it away.",`
  + `"short":"She hides the letter.","importance":"useful","is_surprise":false,"may_freeze":true},`
  + `{"id":2,"at":88,"lasts":0,"note":"","long":"Boats at anchor.","short":"",`
  + `"importance":"useful","is_surprise":false,"may_freeze":true},`
  + `{"id":3,"at":100,"lasts":50,"note":"","long":"Rain falls.","short":"",`
  + `"importance":"useful","is_surprise":false,"may_freeze":false}],`
  + `"scene_changes":[{"id":1,"at":88,"name":"The harbor"}]}`

test "an older copy with scenes and an event that lasts gives the downloads that it gave then" {
  tab = open_tab("/")
  open_file(tab, harbor_copy.bytes)
  texts = download_all(tab).map(file => file.text())
  expect texts[1]
    == "\u{feff}Cue,Start,Film time,Length,Prompt,Narration,Note,Scene\r\n"
      + "1,0:08.0,0:08.0,1.8 s,After “Line”,She hides the letter.,"
      + "\"Freeze the picture at film time 0:08.8 for 1.0 s, before the scene change\",Scene 1\r\n"
      + "2,0:09.8,0:08.8,1.5 s,,Boats at anchor.,"
      + "\"Freeze the picture at film time 0:08.8 for 1.5 s, after the scene change\",The harbor\r\n"
      + "3,0:22.5,0:20.0,1.1 s,After “Line”,Rain falls.,,The harbor\r\n"

  var film = harbor_film()
  _ = film.add_event(Event { at: 100, lasts: 50, long: "Rain falls." })
  expect texts == Format.all.map(format => write_as(format, fit(film)))
}
