import test_tabs { BrowserTab, css, open_tab }
import ./helpers { outcomes }

with test_tabs

fn start_pasting() -> BrowserTab {
  tab = open_tab("/")
  tab.click("Soundtrack")
  tab.click("Paste dialogue")
  tab
}

test "pasted times replace the soundtrack, lengthen the film, and can be undone" {
  tab = start_pasting()
  expect tab.is_disabled("Use these times")
  tab.type("Dialogue times", "1:20 - 1:30 Bye\n0:00 - 0:09 Hello\n12 13 [Bang]")
  expect tab.texts(css(".findings p"))
    == ["Found 2 lines of dialogue and 1 protected sound, ending at 1:30.0."]
  tab.click("Replace the 14 sounds already there")
  tab.click("Use these times")
  expect tab.texts(css(".sound")) == ["Bye", "Hello", "Bang"]
  expect tab.texts(css(".clock")) == ["0:00.0 / 1:30.0"]

  tab.click("Events")
  expect outcomes(tab)[0] == "Lacks 2.6 s"
  tab.click("Undo")
  expect tab.count(css(".sound")) == 14
}

test "nothing is taken while a line can't be read" {
  tab = start_pasting()
  tab.type("Dialogue times", "1 2 Fine\n9 8 Backward\na\nb\nc\nd\ne")
  findings = tab.texts(css(".findings p"))
  expect findings[..2] == [
    "Line 2 has to end after it starts.",
    "Line 3 needs a start and an end, as in 0:04 - 0:07.5.",
  ]
  expect findings[4..] == ["And 2 more."] and tab.is_disabled("Use these times")
  tab.click("Cancel")
  expect tab.count(css(".sound")) == 14 and tab.is_disabled("Undo")
}

test "times that are being typed outlast Escape, until they're used or canceled" {
  tab = start_pasting()
  for ending in ["Use these times", "Cancel"] {
    tab.type("Dialogue times", "1 - 2 Hello")
    tab.press("escape")
    tab.click("Paste dialogue")
    expect tab.value("Dialogue times") == "1 - 2 Hello"
    tab.click(ending)
    tab.click("Paste dialogue")
    expect tab.value("Dialogue times") == ""
  }
}

test "numbered rows are turned down, and taken once their numbers are gone" {
  tab = start_pasting()
  tab.type("Dialogue times", "1 0:04 0:07 Hello\n0:09 0:11 There")
  expect tab.has_text(css(".findings p"), "Line 1 may have a row number")
  expect tab.is_disabled("Use these times")

  tab.type("Dialogue times", "0:04 0:07 Hello\nNOTE check this\n9 - 11 There")
  tab.click("Replace the 14 sounds already there")
  tab.click("Use these times")
  expect tab.value("End of the sound at 0:04.0") == "0:07.0"
  expect tab.value("End of the sound at 0:09.0") == "0:11.0"
}

test "a subtitle file is added to what's there, and only once" {
  tab = start_pasting()
  tab.add_file("film.srt", "text/plain", "1\n00:00:01,000 --> 00:00:02,000\nHello\n".bytes)
  for _ in 0..2 {
    tab.type(css("dialog input[type=file]"), "film.srt")
    tab.click("Use these times")
    expect tab.count(css(".sound")) == 15
    tab.click("Paste dialogue")
  }
}
