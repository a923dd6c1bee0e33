import test_tabs { BrowserTab, css }
import ./helpers { enter, open_with }
import ./samples { usual_film, with_changes }

with test_tabs

fn open_scenes(changes: [Int]) -> BrowserTab {
  tab = open_with(with_changes(usual_film(600, [], []), changes))
  tab.click("Scenes")
  tab
}

fn placeholder(tab: BrowserTab, time: Str) -> Text? {
  tab.attribute("Name of the scene at {time}", "placeholder")
}

test "a scene change is marked at the playhead by the button or the key, but not twice" {
  tab = open_scenes([])
  expect tab.is_visible("No scene changes yet")
  tab.type("Position", "400")
  tab.click("Mark scene change at 0:40.0")
  expect tab.is_focused("Name of the scene at 0:40.0") and placeholder(tab, "0:40.0") == "Scene 2"

  tab.click("Events")
  tab.type("Position", "200")
  tab.click("Play")
  tab.press("s")
  expect tab.is_focused("Name of the scene at 0:20.0") and tab.is_visible("Play")
  expect tab.value("Name of the scene at 0:20.0") == "" and placeholder(tab, "0:40.0") == "Scene 3"

  tab.click("Mark scene change at 0:20.0")
  expect tab.is_visible("There's already a scene change at 0:20.0.")
  expect tab.count(css(".scene-table .time-field")) == 2
}

test "a scene change is retimed as an event is, but not to another's time" {
  tab = open_scenes([200, 400])
  enter(tab, "Time of the scene change at 0:40.0", "0:20")
  expect tab.is_visible("There's already a scene change at 0:20.0.")
  expect tab.value("Time of the scene change at 0:40.0") == "0:40.0" and tab.is_disabled("Undo")

  enter(tab, "Time of the scene change at 0:40.0", "9.91")
  expect placeholder(tab, "0:10.0") == "Scene 2" and placeholder(tab, "0:20.0") == "Scene 3"
}

test "the film grows to hold a scene change, and its length can't cut one off" {
  tab = open_scenes([200])
  enter(tab, "Time of the scene change at 0:20.0", "1:30")
  expect tab.screen().contains("its length has gone from 1:00.0 to 1:30.0")
  enter(tab, "Length", "1:29.9")
  expect tab.is_visible("The film has a scene change as late as 1:30.0.")
  expect tab.value("Length") == "1:30.0"
}

test "naming a scene and deleting its change are each one step to undo and redo" {
  tab = open_scenes([200])
  for text in ["T", "The", "The harbor"] { tab.type("Name of the scene at 0:20.0", text) }
  tab.click("Delete the scene change at 0:20.0")
  expect tab.is_visible("No scene changes yet")
  tab.click("Undo")
  expect tab.value("Name of the scene at 0:20.0") == "The harbor"
  tab.click("Undo")
  expect tab.value("Name of the scene at 0:20.0") == "" and tab.is_disabled("Undo")
  tab.click("Redo")
  expect tab.value("Name of the scene at 0:20.0") == "The harbor"
}

test "a new scene is ready to be named, however far down the list it is" {
  tab = open_scenes(List.filled_by(60, scene => (scene + 1) * 5))
  tab.type("Position", "500")
  tab.click("Mark scene change at 0:50.0")
  expect tab.is_focused("Name of the scene at 0:50.0") and placeholder(tab, "0:50.0") == "Scene 62"
  expect tab.bounding_box("Name of the scene at 0:50.0").overlaps(tab.bounding_box(css(".panel")))
}
