import test_tabs { css, open_tab, wait }

with test_tabs

test "the keys play, step, mark and undo" {
  tab = open_tab("/")
  for key in ["p", "n", "n", "n", "p"] { tab.press(key) }
  expect tab.value("What happens") == "The cat stares"
  for key in ["l", "l", "j", "k"] { tab.press(key) }
  wait(550ms)
  tab.press("m")
  expect tab.value("Seen at") == "0:18.7" and tab.value("What happens") == ""

  tab.focus("Play")
  tab.press("ctrl+z")
  expect tab.count(css(".event-row")) == 9
  tab.press("ctrl+shift+z")
  expect tab.count(css(".event-row")) == 10
}

test "letters that are typed in a field aren't commands" {
  tab = open_tab("/")
  for key in ["m", "k", "n"] { tab.press_in("Short wording", key) }
  expect tab.count(css(".event-row")) == 9 and tab.is_visible("Play")
}
