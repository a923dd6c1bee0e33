import test_tabs { BrowserTab, css, open_tab }
import ./film { Film, read_copy }
import ./helpers { open_paste_dialog, open_with, outcomes, type_dialogue }
import ./subtitles { read_pasted }

with test_tabs

test "pasted times replace the soundtrack, lengthen the film, and can be undone" {
  tab = open_tab("/")
  open_paste_dialog(tab)
  expect tab.is_disabled("Use these times")
  tab.type("Dialogue times", "1:20 - 1:30 Bye\n0:00 - 0:09 Hello\n12 13 [Bang]")
  expect tab.texts(css(".findings p"))
    == ["Found 2 lines of dialogue and 1 protected sound, ending at 1:30.0."]
  tab.click("Replace the 14 sounds already there")
  tab.click("Use these times")
  expect tab.texts(css(".sound")) == ["Bye", "Hello", "Bang"]
  expect tab.texts(css(".clock")) == ["0:00.0 / 1:30.0"]

  tab.click("Events")
  expect outcomes(tab)[0] == "Lacks 2.6 s"
  tab.click("Undo")
  expect tab.count(css(".sound")) == 14
}

test "nothing is taken while a line can't be read" {
  tab = open_tab("/")
  type_dialogue(tab, "1 2 Fine\n9 8 Backward\na\nb\nc\nd\ne")
  findings = tab.texts(css(".findings p"))
  expect findings[..2] == [
    "Line 2 has to end after it starts.",
    "Line 3 needs a start and an end, as in 0:04 - 0:07.5.",
  ]
  expect findings[4..] == ["And 2 more."] and tab.is_disabled("Use these times")
  tab.click("Cancel")
  expect tab.count(css(".sound")) == 14 and tab.is_disabled("Undo")
}

test "a time past three hours is refused, and the advice says so" {
  tab = open_tab("/")
  open_paste_dialog(tab)
  for (typed, line_number) in [
    ("1\n10:00:01,000 --> 10:00:03,000\nHello", 2),
    ("2:59:58 - 3:00:00.1 Hello", 1),
  ] {
    tab.type("Dialogue times", typed)
    expect tab.texts(css(".findings p"))
      == ["Line {line_number} has a time that's too late. Times stop at three hours, or 3:00:00."]
    expect tab.is_disabled("Use these times")
  }

  tab.type("Dialogue times", "2:59:58 - 3:00:00 Hello")
  tab.click("Use these times")
  expect tab.value("End of the sound at 2:59:58.0") == "3:00:00.0"
}

test "times that are being typed outlast Escape, until they're used or canceled" {
  tab = open_tab("/")
  open_paste_dialog(tab)
  for ending in ["Use these times", "Cancel"] {
    tab.type("Dialogue times", "1 - 2 Hello")
    tab.press("escape")
    tab.click("Paste dialogue")
    expect tab.value("Dialogue times") == "1 - 2 Hello"
    tab.click(ending)
    tab.click("Paste dialogue")
    expect tab.value("Dialogue times") == ""
  }
}

test "numbered rows are turned down, and taken once their numbers are gone" {
  tab = open_tab("/")
  type_dialogue(tab, "1 0:04 0:07 Hello\n0:09 0:11 There")
  expect tab.has_text(css(".findings p"), "Line 1 may have a row number")
  expect tab.is_disabled("Use these times")

  tab.type("Dialogue times", "0:04 0:07 Hello\nNOTE check this\n9 - 11 There")
  tab.click("Replace the 14 sounds already there")
  tab.click("Use these times")
  expect tab.value("End of the sound at 0:04.0") == "0:07.0"
  expect tab.value("End of the sound at 0:09.0") == "0:11.0"
}

test "a subtitle file is added to what's there, and only once" {
  tab = open_tab("/")
  open_paste_dialog(tab)
  tab.add_file("film.srt", "text/plain", "1\n00:00:01,000 --> 00:00:02,000\nHello\n".bytes)
  for _ in 0..2 {
    tab.type(css("dialog input[type=file]"), "film.srt")
    tab.click("Use these times")
    expect tab.count(css(".sound")) == 15
    tab.click("Paste dialogue")
  }
}

const take_as_words = "Take these lines as words"

const numbers_said = """
  1
  00:00:01,000 --> 00:00:03,000
  1, 2, 3, go!

  2
  00:00:05,000 --> 00:00:07,000
  We open 9:00 to 5:00.

  3
  00:00:09,000 --> 00:00:11,000
  10:30 - 11:00 tomorrow

  """

fn lines_shown(tab: BrowserTab) -> List<(Text, Text)> {
  (numbers, lines) = (tab.texts(css(".offer dt")), tab.texts(css(".offer dd")))
  List.filled_by(numbers.size, position => (numbers[position], lines[position]))
}

test "subtitles that say numbers are shown, and one press takes them as words" {
  is_webvtt = each(false, true)
  tab = open_with(Film { title: "" })
  type_dialogue(
    tab,
    if is_webvtt { "WEBVTT\n\n{numbers_said.replace(",000", ".000")}" } else { numbers_said },
  )

  above = if is_webvtt { 2 } else { 0 }
  expect lines_shown(tab) == [
    ("Line {above + 3}", "1, 2, 3, go!"),
    ("Line {above + 7}", "We open 9:00 to 5:00."),
    ("Line {above + 11}", "10:30 - 11:00 tomorrow"),
  ]

  expect tab.is_disabled("Use these times")
  tab.click(take_as_words)
  expect tab.texts(css(".sound"))
    == ["1, 2, 3, go!", "We open 9:00 to 5:00.", "10:30 - 11:00 tomorrow"]
  for (start, end) in [("0:01.0", "0:03.0"), ("0:05.0", "0:07.0"), ("0:09.0", "0:11.0")] {
    expect tab.value("End of the sound at {start}") == end
    expect tab.value("Kind of the sound at {start}") == "dialogue"
  }

  expect tab.texts(css(".clock")) == ["0:00.0 / 1:00.0"]
  tab.click("Undo")
  expect tab.is_visible("No dialogue yet")
}

test "a paste that's taken as words is added to the sounds that are there, or replaces them" {
  tab = open_tab("/")
  type_dialogue(tab, numbers_said)
  replaces = each(false, true)
  if replaces { tab.click("Replace the 14 sounds already there") }
  tab.click(take_as_words)
  expect tab.count(css(".sound")) == (if replaces { 3 } else { 17 })
  tab.click("Undo")
  expect tab.count(css(".sound")) == 14
  tab.click("Paste dialogue")
  expect tab.value("Dialogue times") == ""
}

test "there's no offer while the paste has another problem, or a broken arrow" {
  tab = open_with(Film { title: "" })
  type_dialogue(tab, numbers_said.replace("00:00:11,000", "00:00:08,000"))
  expect tab.is_visible("Line 10 has to end after it starts.")
  expect not tab.is_visible(take_as_words) and tab.is_disabled("Use these times")

  tab.type(
    "Dialogue times",
    "1\n00:00:01,000 --> 00:00:03,000\nHello\n00:00:05,000 —> 00:00:07,000\nBye",
  )
  expect tab.has_text(css(".findings p"), "Line 4 could be times or words")
  expect not tab.is_visible(take_as_words) and tab.is_disabled("Use these times")
}

test "a good subtitle file can be taken word for word, whatever numbers are said in it" {
  set_time_limit(5m)
  numbers = ["2", "30", "9:00", "17:00"]
  var file = each("", "WEBVTT\n\n"), said = List<Text>(), doubted = List<(Text, Text)>()
  for opening in ["", "Say "] {
    for between in [" ", ", ", " - ", " to "] {
      lines = numbers.flat_map(a => numbers.map(b => "{opening}{a}{between}{b}, then"))
      file.add("{said.size * 2} --> {said.size * 2 + 1}\n")
      for line in lines {
        file.add("{line}\n")
        if not read_pasted("1 --> 2\n{line}").problems.is_empty() {
          doubted.push(("Line {file.lines().size}", line))
        }
      }

      file.add("\n")
      said.push(lines.join(" "))
    }
  }

  tab = open_with(Film { title: "" })
  type_dialogue(tab, file)
  expect doubted.size > 20 and lines_shown(tab) == doubted
  tab.click(take_as_words)
  tab.click("Save a copy")
  film = read_copy(tab.downloads()[0].text()) else panic("the copy can't be read")
  expect film.sounds.map(sound => (Int(sound.start), Int(sound.end), sound.text))
    == List.filled_by(said.size, position => (position * 20, position * 20 + 10, said[position]))
}

test "a line of only spaces doesn't cut a subtitle short" {
  for (above, number) in [
    ("WEBVTT\n\n00:01.000 --> 00:03.000\n \n", 5),
    ("1\n00:00:01,000 --> 00:00:03,000\n \n", 4),
  ] {
    for said in ["Who's there?", "10 to 50 people came."] {
      tab = open_with(Film { title: "" })
      type_dialogue(tab, "{above}{said}")
      is_offered = said.starts_with("10")
      expect lines_shown(tab) == (if is_offered { [("Line {number}", said)] } else { [] })
      expect tab.is_disabled("Use these times") == is_offered
      tab.click(if is_offered { take_as_words } else { "Use these times" })
      expect tab.texts(css(".sound")) == [said]
      expect tab.value("End of the sound at 0:01.0") == "0:03.0"
      expect tab.value("Kind of the sound at 0:01.0") == "dialogue"
      tab.close()
    }
  }
}
