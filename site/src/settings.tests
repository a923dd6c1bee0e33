import test_tabs { css, open_tab }
import ./helpers { choose_event, enter, open_file, outcomes, type_dialogue, verdict_of }

with test_tabs

test "a faster narrator fits more, and a slower one less" {
  tab = open_tab("/")
  tab.type("Speaking rate", "240")
  expect tab.is_visible("240 words a minute")
  expect outcomes(tab)[3] == "Lacks 0.2 s"
  tab.type("Speaking rate", "120")
  expect outcomes(tab)[..4] == ["Short", "Lacks 0.7 s", "Short", "Lacks 1.4 s"]
  tab.click("Undo")
  expect tab.value("Speaking rate") == "160"
}

test "each limit does what its label says" {
  tab = open_tab("/")
  tab.click("Limits")
  tab.type("Freeze for a description by up to", "10")
  expect outcomes(tab)[5] == "Lacks 0.5 s"
  tab.type("Start before an event by up to", "5")
  expect outcomes(tab)[2] == "Short"
  tab.type("Start after an event by up to", "25")
  expect outcomes(tab)[6] == "Lacks 1.5 s"
  tab.type("Breath after each description", "0")
  expect outcomes(tab)[3] == "Lacks 0.5 s"
  expect tab.texts(css(".amount"))[1..] == ["0.5 s", "2.5 s", "1.0 s", "0.0 s"]
}

test "the film can be shortened as far as its last sound or event" {
  tab = open_tab("/")
  enter(tab, "Length", "1:07")
  expect tab.is_visible("The film has a sound or an event as late as 1:07.2.")
  expect tab.value("Length") == "1:13.0"

  tab.type("Position", "745")
  enter(tab, "Length", "1:08.5")
  expect tab.texts(css(".clock")) == ["1:10.0 / 1:10.0"]
  choose_event(tab, "The lamp turns")
  expect verdict_of(tab)
    == ["The short wording fits", "It starts at 1:07.0, 0.2 s before the event."]
}

test "the page says when a mistyped time has lengthened the film" {
  tab = open_tab("/")
  choose_event(tab, "The lamp turns")
  enter(tab, "Seen at", "11:07.2")
  enter(tab, "Seen at", "1:07.2")
  expect tab.is_visible(
    "That's past the film's end, so its length has gone from 1:13.0 to 11:07.2. Check that it's right."
  )
}

table Edit       | does_grow: Bool {
  move_event     | true
  end_sound      | true
  move_sound     | true
  paste          | true
  mark_at_end    | false
  protect_at_end | false
  set_length     | false
  open_longer    | false
}

test "whatever is done, the film is only lengthened on request, or with a warning" {
  set_time_limit(5m)
  made = each(Edit.all)
  tab = open_tab("/")
  tab.type("Position", "740")
  if made is :end_sound | :move_sound | :protect_at_end { tab.click("Soundtrack") }
  match made {
    :move_event => enter(tab, "Seen at", "2:00")
    :end_sound => enter(tab, "End of the sound at 0:14.0", "2:00")
    :move_sound => enter(tab, "Start of the sound at 0:14.0", "1:57.5")
    :paste => {
      type_dialogue(tab, "1:50 - 2:00 Bye")
      tab.click("Use these times")
    }
    :mark_at_end => tab.click("Mark event at 1:12.5")
    :protect_at_end => tab.click("Protect a sound")
    :set_length => enter(tab, "Length", "2:00")
    :open_longer => {
      saved = `{"title":"","length":1200,"sounds":[],"events":[{"id":1,"at":1200}]}`
      open_file(tab, saved.bytes)
    }
  }

  expect tab.value("Length")
    == (if made is :mark_at_end | :protect_at_end { "1:13.0" } else { "2:00.0" })
  expect tab.screen().contains("its length has gone from 1:13.0 to 2:00.0") == made.does_grow
}
