import test_tabs { BrowserTab, css, open_blank_tab, open_tab }
import ./film { Event }
import ./helpers { choose_event, drawn_times, enter, open_with, outcomes }
import ./samples { boats, usual_film }

with test_tabs

const track = css("#track")

// How far along the track a time is, in pixels. The length is the example film's, unless it's
// given.
fn x_of(tab: BrowserTab, time: Int, length: Int = 730) -> F64 {
  tab.bounding_box(track).width * F64(time) / F64(length)
}

// Presses the pin that's at one time, and moves it through the others without letting go.
fn drag_pin(tab: BrowserTab, from: Int, through: [Int], length: Int = 730) {
  // A drag can lengthen the film, so these are measured first.
  stops = through.map(time => x_of(tab, time, length: length))
  tab.point_at(track, x_of(tab, from, length: length), 45.0)
  tab.pointer_down()
  for x in stops { tab.point_at(track, x, 45.0) }
}

test "a dragged event is refitted as it goes, past other events, and is one step to undo" {
  tab = open_tab("/")
  drag_pin(tab, 238, [300, 700])
  expect tab.value("Seen at") == "1:10.0" and outcomes(tab)[8] == "Long"
  expect tab.is_disabled("Undo")

  tab.pointer_up()
  tab.point_at(track, 5.0, 45.0)
  expect tab.value("Seen at") == "1:10.0"
  tab.click("Undo")
  expect tab.value("Seen at") == "0:23.8" and tab.is_disabled("Undo")
}

test "Escape abandons a drag" {
  tab = open_tab("/")
  drag_pin(tab, 238, [300, 700])
  tab.press("escape")
  tab.point_at(track, x_of(tab, 600), 45.0)
  tab.pointer_up()
  expect tab.value("Seen at") == "0:23.8" and tab.is_disabled("Undo")
}

test "a touch that the browser cancels abandons a drag" {
  tab = open_blank_tab()
  tab.add_touch_screen()
  tab.visit("/")
  tab.finger_down(track, x_of(tab, 238), 45.0)
  tab.finger_move(track, x_of(tab, 400), 45.0)
  expect tab.value("Seen at") == "0:40.0"
  tab.cancel_touch()
  expect tab.value("Seen at") == "0:23.8" and tab.is_disabled("Undo")
}

test "the Undo key abandons a drag, and leaves the edit before it" {
  tab = open_tab("/")
  tab.type("Film title", "Harbor")
  drag_pin(tab, 238, [300, 700])
  tab.press("ctrl+z")
  tab.point_at(track, x_of(tab, 600), 45.0)
  tab.pointer_up()
  expect tab.value("Seen at") == "0:23.8" and tab.value("Film title") == "Harbor"
}

test "an unsteady click moves nothing" {
  tab = open_tab("/")
  drag_pin(tab, 238, [])
  tab.point_at(track, x_of(tab, 238) + 3.0, 45.0)
  tab.pointer_up()
  expect tab.value("Seen at") == "0:23.8" and tab.is_disabled("Undo")
}

test "a time that has been typed is kept when another event's pin is pressed" {
  tab = open_tab("/")
  tab.type("Seen at", "0:02")
  drag_pin(tab, 505, [])
  tab.pointer_up()
  expect tab.texts(css(".event-facts"))[0] == "0:02.0 · Essential"
  expect tab.value("What happens") == "Tom's cake"
}

type Leaving = click(Text) | tap(Text) | drag | touch_drag

test "a time that has been typed is kept however its field is left" {
  set_time_limit(5m)
  targets = [
    ".pin.lacking", ".cue:nth-of-type(3)", ".ruler", "#event-3 button", "[role=tab]:first-child",
  ]
  ways = targets.map(it => Leaving.click(it)) + [:tap(".pin.lacking"), :drag, :touch_drag]
  tab = open_blank_tab()
  tab.add_touch_screen()
  tab.visit("/")
  for tenths, way in ways {
    tab.click("Events")
    choose_event(tab, "The lighthouse")
    tab.type("Seen at", "1.{tenths}")
    pin = css(".pin.lacking")
    match way {
      :click(target) => tab.click(css(target))
      :tap(target) => tab.tap(css(target))
      :drag => {
        tab.point_at(pin, 10.0, 10.0)
        tab.pointer_down()
        tab.point_at(pin, 16.0, 10.0)
        tab.pointer_up()
      }
      :touch_drag => {
        tab.finger_down(pin, 10.0, 10.0)
        tab.finger_move(pin, -20.0, 10.0)
        tab.finger_up()
      }
    }

    tab.click("Events")
    expect tab.texts(css(".event-facts"))[0] == "0:01.{tenths} · Essential"
  }
}

test "the arrow keys nudge a pin, as far as the start of the film" {
  tab = open_tab("/")
  tab.press_in("The lighthouse at 0:00.3", "right")
  tab.press("shift+right")
  expect tab.value("Seen at") == "0:01.4"
  for _ in 0..2 { tab.press("shift+left") }
  expect tab.value("Seen at") == "0:00.0"
}

// The event is seen from 0:05 to 0:15 of a minute.
fn open_room() -> BrowserTab {
  open_with(usual_film(600, [], [Event { at: 50, lasts: 100, note: "A room" }]))
}

fn seen_times(tab: BrowserTab) -> List<Text> { [tab.value("Seen at"), tab.value("Seen until")] }

test "a drag or a nudge keeps how long an event lasts, and one Undo puts both times back" {
  tab = open_room()
  expect drawn_times(tab, ".stay", 600) == [(50, 150)]
  drag_pin(tab, 50, [70], length: 600)
  expect drawn_times(tab, ".stay", 600) == [(70, 170)]
  tab.pointer_up()
  expect seen_times(tab) == ["0:07.0", "0:17.0"]
  tab.click("Undo")
  expect seen_times(tab) == ["0:05.0", "0:15.0"] and tab.is_disabled("Undo")

  tab.press_in("A room at 0:05.0", "shift+left")
  expect seen_times(tab) == ["0:04.0", "0:14.0"]
}

test "a drag that lengthens the film doesn't run away" {
  tab = open_room()
  drag_pin(tab, 50, [560, 570, 580, 570, 580], length: 600)
  tab.pointer_up()
  expect seen_times(tab) == ["0:58.0", "1:08.0"] and tab.value("Length") == "1:08.0"
  expect tab.screen().contains("its length has gone from 1:00.0 to 1:08.0")
}

test "an arrow key that's held down stops at the film's end" {
  tab = open_with(usual_film(600, [], [Event { at: 497, lasts: 100, note: "A room" }]))
  tab.focus("A room at 0:49.7")
  tab.key_down("right")
  for _ in 0..6 { tab.key_repeat("right") }
  tab.key_up("right")
  expect seen_times(tab) == ["0:50.0", "1:00.0"]
  tab.press("right")
  expect seen_times(tab) == ["0:50.1", "1:00.1"] and tab.value("Length") == "1:00.1"
}

test "moving an event leaves its “Start at”, and each is a step to undo" {
  tab = open_with(usual_film(600, [], [boats]))
  enter(tab, "Start at", "0:25")
  drag_pin(tab, 100, [120], length: 600)
  tab.pointer_up()
  expect tab.value("Seen at") == "0:12.0" and drawn_times(tab, ".cue", 600) == [(250, 265)]

  tab.click("Undo")
  expect tab.value("Seen at") == "0:10.0" and tab.value("Start at") == "0:25.0"
  tab.click("Undo")
  expect tab.value("Start at") == "" and tab.is_disabled("Undo")
  for _ in 0..2 { tab.click("Redo") }
  tab.press_in("Boats at anchor. at 0:12.0", "right")
  expect tab.value("Seen at") == "0:12.1" and tab.value("Start at") == "0:25.0"
  enter(tab, "Seen at", "0:40")
  expect drawn_times(tab, ".cue", 600) == [(250, 265)]
}
