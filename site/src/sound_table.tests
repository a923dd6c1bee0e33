import test_tabs { BrowserTab, css, open_tab }
import ./film { Film }
import ./helpers { enter, open_with, outcomes }
import ./samples { long_film }

with test_tabs

fn open_soundtrack() -> BrowserTab {
  tab = open_tab("/")
  tab.click("Soundtrack")
  tab
}

test "correcting a sound's end refits the film" {
  tab = open_soundtrack()
  enter(tab, "End of the sound at 0:22.7", "24.31")
  expect tab.value("End of the sound at 0:22.7") == "0:24.4"
  tab.click("Events")
  expect outcomes(tab)[3] == "Short"
}

test "a sound can't end before it starts, but a later start moves all of it" {
  tab = open_soundtrack()
  enter(tab, "End of the sound at 0:14.0", "14")
  expect tab.is_visible("A sound has to end after it starts.")
  enter(tab, "Start of the sound at 0:14.0", "3:00:00")
  expect tab.is_visible("A film can't be over three hours long.")
  expect tab.value("End of the sound at 0:14.0") == "0:16.5" and tab.is_disabled("Undo")

  enter(tab, "Start of the sound at 0:14.0", "17.09")
  expect tab.value("End of the sound at 0:17.0") == "0:19.5"
  expect tab.value("Words of the sound at 0:17.0") == "Foghorn"
}

test "a protected sound pushes a description aside until it's deleted" {
  tab = open_soundtrack()
  tab.type("Position", "20")
  tab.click("Protect a sound")
  expect tab.is_focused("Words of the sound at 0:02.0")
  expect tab.value("Kind of the sound at 0:02.0") == "protected"
  tab.click("Events")
  expect outcomes(tab)[0] == "Lacks 0.1 s"

  tab.click("Soundtrack")
  tab.click("Delete the sound at 0:02.0")
  tab.click("Events")
  expect outcomes(tab)[0] == "Long"
}

test "protecting a sound at the very end doesn't lengthen the film" {
  tab = open_soundtrack()
  tab.type("Position", "745")
  tab.click("Protect a sound")
  expect tab.value("Length") == "1:13.0"
  expect tab.value("End of the sound at 1:12.0") == "1:13.0"
}

test "in a long soundtrack, a new protected sound is in view and takes what's typed next" {
  set_time_limit(120s)
  tab = open_with(Film { ..long_film(12), events: [] })
  tab.click("Soundtrack")
  if each(false, true) { tab.click("Starts") }

  // The table has to scroll both ways, in either order.
  for (id, at) in [(181, 4200), (182, 615), (183, 7190)] {
    tab.type("Position", "{at}")
    tab.click("Protect a sound")
    for key in ["h", "u", "m"] { tab.press(key) }
    words = css("#sound-{id}")
    expect tab.attribute(words, "aria-label") == "Words of the sound at {show(at)}"
    expect tab.value(words) == "hum"

    field = tab.bounding_box(words)
    header = tab.bounding_box(css(".sound-table th:first-child"))
    panel = tab.bounding_box(css(".panel"))
    expect header.y + header.height <= field.y and field.y + field.height <= panel.y + panel.height
  }
}
