import test_tabs { css, open_tab }

with test_tabs

test "the example's events are listed in story order, with what became of each" {
  tab = open_tab("/")
  expect tab.texts(css(".event-name"))[..3]
    == ["The lighthouse", "Nell lights a candle", "The cat stares"]
  expect tab.texts(css(".event-facts"))[5] == "0:41.0 · Essential · Surprise"
  expect tab.texts(css(".event-row .badge"))
    == ["Long", "Short", "Long", "Lacks 0.8 s", "Long", "Freeze 1.5 s", "Short", "Long", "Long"]
}

test "every step fits a phone" {
  tab = open_tab("/")
  tab.resize(360, 740)
  for step in ["Soundtrack", "Events", "Script"] {
    tab.click(step)
    expect not tab.overflows_horizontally(css("html"))
  }
}

test "a printout has just the script" {
  tab = open_tab("/")
  tab.click("Script")
  tab.set_printing(true)
  expect tab.count(css(".words")) == 8 and tab.is_visible("Not in the script")
  for part in [".top-bar", ".welcome", ".preview", ".timeline", "[role=tablist]"] {
    expect not tab.is_visible(css(part))
  }
}
