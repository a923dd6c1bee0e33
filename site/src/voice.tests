import test_tabs { browser_only, open_tab, role, wait }

data FakeVoice { heard: List<Text> = [] }

FakeVoice is Voice {
  fn say(edit self, words: Str, words_per_minute: Int) {
    @heard.push("{words_per_minute}: {words}")
  }

  fn hush(edit self) { @heard.push("hush") }
}

test "the voice waits to be asked, and stops when the narrator must"
    with test_tabs, Voice = FakeVoice {} {
  tab = open_tab("/")
  tab.click("Play")
  wait(4450ms)
  tab.click("Read descriptions aloud")
  wait(8s)
  tab.click("Pause")
  expect Voice.heard
    == ["160: a heaving sea.", "hush", "160: The keeper lights a single candle.", "hush"]
}

test "a voice that joins in partway through a number says all of it"
    with test_tabs, Voice = FakeVoice {} {
  tab = open_tab("/")
  tab.type("Long wording", "In 1984, at dusk.")
  tab.click("Read descriptions aloud")
  tab.type("Position", "20")
  tab.click("Play")
  tab.click("Pause")
  expect Voice.heard == ["160: 1984, at dusk.", "hush"]
}

test "the browser's own voice can be started and stopped" with test_tabs {
  browser_only()
  tab = open_tab("/")
  tab.click("Read descriptions aloud")
  tab.click("Play")
  wait(6s)
  expect not tab.is_visible(role(:alert)) and tab.is_visible("Pause")
}
