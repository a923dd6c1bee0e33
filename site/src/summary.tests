import test_tabs { css, open_tab }
import ./helpers { choose_event }

with test_tabs

test "the summary counts each kind of outcome" {
  tab = open_tab("/")
  expect tab.texts(css(".summary li")) == ["8 of 9 placed", "1 not fitting", "1.5 s frozen"]
  choose_event(tab, "The village at the door")
  tab.click("May freeze")
  tab.click("Mark event at 0:41.0")
  expect tab.texts(css(".summary li")) == ["7 of 10 placed", "2 not fitting", "1 still to write"]
}
