import test_tabs { BrowserTab, css, open_tab, wait }
import ./helpers { choose_event, open_with }
import ./samples { harbor_film, long_film, with_changes }

with test_tabs

fn column(tab: BrowserTab, number: Int) -> List<Text> {
  tab.texts(css(".script tbody td:nth-child({number})"))
}

test "the script gives each line's times on both clocks, and lists what's left out" {
  tab = open_tab("/")
  tab.click("Script")
  expect tab.texts(css(".script hgroup p")) == [
    "Read at 160 words a minute. The film runs for 1:14.5, with 1.5 s frozen. Start times include the freezes, and film times don't.",
  ]
  expect column(tab, 2)
    == ["0:00.3", "0:11.4", "0:16.6", "0:31.1", "0:41.0", "0:54.9", "1:00.7", "1:08.7"]
  expect column(tab, 3)[4..] == ["0:41.0", "0:53.4", "0:59.2", "1:07.2"]
  expect column(tab, 4) == ["5.2 s", "2.6 s", "3.0 s", "4.1 s", "2.6 s", "1.5 s", "3.7 s", "4.5 s"]
  expect tab.texts(css(".words"))[1..3]
    == ["The keeper lights a single candle.", "A fat ginger cat stares at her."]
  expect tab.texts(css(".prompt"))[3] == "0.4 s after [The door creaks]"
  expect tab.texts(css(".freeze-note")) == ["Freeze the picture at film time 0:42.1 for 1.5 s"]
  expect tab.texts(css(".omissions li"))
    == ["Rain on the window, at film time 0:23.8, lacks 0.8 s."]

  tab.type("Position", "550")
  expect tab.texts(css(".now .words")) == ["A sagging cake."]
  tab.click("Rain on the window")
  expect tab.value("Seen at") == "0:23.8"
}

test "with no freezes there's just one clock" {
  tab = open_tab("/")
  choose_event(tab, "The village at the door")
  tab.click("May freeze")
  tab.click("Script")
  expect tab.texts(css(".script th")) == ["Cue", "Start", "Length", "Narration"]
  expect tab.texts(css(".script hgroup p"))
    == ["Read at 160 words a minute. The film runs for 1:13.0, with no freezes."]
  expect tab.count(css(".omissions li")) == 2
}

test "each scene's lines are headed, on the page and on paper, unless it has none" {
  tab = open_with(with_changes(harbor_film(), [250]))
  tab.click("Script")
  tab.set_printing(each(false, true))
  expect tab.texts(css(".script h3, .script td strong, .words, .freeze-note")) == [
    "Scene 1, from film time 0:00.0",
    "0:08.0",
    "She hides the letter.",
    "Freeze the picture at film time 0:08.8 for 1.0 s, before the scene change",
    "The harbor, from film time 0:08.8",
    "0:09.8",
    "Boats at anchor.",
    "Freeze the picture at film time 0:08.8 for 1.5 s, after the scene change",
  ]
}

test "a long script with many headings can be scrolled through to its last line" {
  set_time_limit(120s)
  tab = open_with(with_changes(long_film(15), List.filled_by(44, scene => (scene + 1) * 200)))
  tab.click("Script")
  var numbers = Set<Text>(), headings = Set<Text>()
  for _ in 0..40 {
    for number in tab.texts(css(".script tr:not(.scene-heading) td:first-child")) {
      numbers.add(number)
    }

    for heading in tab.texts(css(".scene-heading")) { headings.add(heading) }
    tab.scroll_by(css(".script"), 0.0, 400.0)
    wait(100ms)
  }

  expect headings.size == 45 and numbers.size + tab.count(css(".omissions li")) == 150
}
