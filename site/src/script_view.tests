import test_tabs { BrowserTab, css, open_tab }
import ./helpers { choose_event }

with test_tabs

fn column(tab: BrowserTab, number: Int) -> List<Text> {
  tab.texts(css(".script tbody td:nth-child({number})"))
}

test "the script gives each line's times on both clocks, and lists what's left out" {
  tab = open_tab("/")
  tab.click("Script")
  expect tab.texts(css(".script hgroup p")) == [
    "Read at 160 words a minute. The film runs for 1:14.5, with 1.5 s frozen. Start times include the freezes, and film times don't.",
  ]
  expect column(tab, 2)
    == ["0:00.3", "0:11.4", "0:16.6", "0:31.1", "0:41.0", "0:54.9", "1:00.7", "1:08.7"]
  expect column(tab, 3)[4..] == ["0:41.0", "0:53.4", "0:59.2", "1:07.2"]
  expect column(tab, 4) == ["5.2 s", "2.6 s", "3.0 s", "4.1 s", "2.6 s", "1.5 s", "3.7 s", "4.5 s"]
  expect tab.texts(css(".words"))[1..3]
    == ["The keeper lights a single candle.", "A fat ginger cat stares at her."]
  expect tab.texts(css(".prompt"))[3] == "0.4 s after [The door creaks]"
  expect tab.texts(css(".freeze-note")) == ["Freeze the picture at film time 0:42.1 for 1.5 s"]
  expect tab.texts(css(".omissions li"))
    == ["Rain on the window, at film time 0:23.8, lacks 0.8 s."]

  tab.type("Position", "550")
  expect tab.texts(css(".now .words")) == ["A sagging cake."]
  tab.click("Rain on the window")
  expect tab.value("Seen at") == "0:23.8"
}

test "with no freezes there's just one clock" {
  tab = open_tab("/")
  choose_event(tab, "The village at the door")
  tab.click("May freeze")
  tab.click("Script")
  expect tab.texts(css(".script th")) == ["Cue", "Start", "Length", "Narration"]
  expect tab.texts(css(".script hgroup p"))
    == ["Read at 160 words a minute. The film runs for 1:13.0, with no freezes."]
  expect tab.count(css(".omissions li")) == 2
}
