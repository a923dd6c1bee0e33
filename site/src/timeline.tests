import test_tabs { css, open_tab, wait }
import ./film { Event }
import ./helpers { choose_event, drawn_times, enter, open_with }
import ./samples { harbor_film, usual_film, with_changes }

with test_tabs

test "the timeline draws each thing at its time" {
  tab = open_tab("/")
  expect drawn_times(tab, ".cue")
    == [(3, 55), (114, 140), (166, 196), (311, 352), (410, 421), (534, 549), (592, 629), (672, 717)]
  expect drawn_times(tab, ".threads path")[1..4] == [(105, 114), (166, 172), (311, 318)]
  expect drawn_times(tab, ".sound.protected") == [(140, 165), (266, 290), (392, 406), (630, 668)]
  expect drawn_times(tab, ".sound.dialogue")[..2] == [(55, 86), (89, 114)]
  expect drawn_times(tab, ".freeze").map(edges => edges.0) == [421]
  expect drawn_times(tab, ".pin.lacking").map(edges => (edges.0 + edges.1) / 2) == [238]
  expect drawn_times(tab, ".tick").map(edges => edges.0) == [0, 100, 200, 300, 400, 500, 600, 700]
  expect tab.texts(css(".tick"))[6] == "1:00"

  choose_event(tab, "The cat stares")
  expect drawn_times(tab, ".reach") == [(152, 222)]
  choose_event(tab, "The village at the door")
  expect drawn_times(tab, ".reach") == [(410, 460)]

  // This surprise comes in the middle of a line.
  choose_event(tab, "Tom's cake")
  tab.click("Surprise")
  expect drawn_times(tab, ".reach") == [(534, 555)]
  tab.click("Limits")
  tab.type("Start after an event by up to", "25")
  expect tab.count(css(".reach")) == 0
}

test "a pin or a description selects its event" {
  tab = open_tab("/")
  tab.click("Tom's cake at 0:50.5")
  expect tab.value("What happens") == "Tom's cake"
  tab.click(css(".cue", text: "A fat ginger cat stares at her."))
  expect tab.value("What happens") == "The cat stares"
}

test "the ruler moves the playhead only while it's pressed" {
  tab = open_tab("/")
  ruler = css(".ruler")
  width = tab.bounding_box(ruler).width
  tab.point_at(ruler, width * 0.2, 8.0)
  tab.pointer_down()
  expect tab.texts(css(".film-time")) == ["Film 0:14.6"]
  tab.point_at(ruler, width * 0.8, 8.0)
  tab.pointer_up()
  tab.point_at(ruler, width * 0.5, 8.0)
  expect tab.texts(css(".film-time, .clock")) == ["Film 0:58.4", "0:59.9 / 1:14.5"]
}

test "when it's zoomed in, the timeline scrolls to keep the playhead in sight" {
  tab = open_tab("/")
  for _ in 0..3 { tab.click("Zoom in") }
  expect tab.is_disabled("Zoom in")
  choose_event(tab, "Nell hides the pan")
  wait(100ms)
  expect tab.bounding_box(css("#playhead")).overlaps(tab.bounding_box(css("#scroller")))
  for _ in 0..3 { tab.click("Zoom out") }
  expect tab.is_disabled("Zoom out") and not tab.overflows_horizontally(css("#scroller"))
}

test "scene changes cross every row, and the shading keeps to the event's scene" {
  events = [Event { at: 50, lasts: 100, note: "Room" }, Event { at: 210, lasts: 250, note: "Rain" }]
  tab = open_with(with_changes(usual_film(600, [], events), [400, 205]))
  expect tab.texts(css(".scene")) == ["Scene 1", "Scene 2", "Scene 3"]
  expect drawn_times(tab, ".scene", 600) == [(0, 205), (205, 400), (400, 600)]
  expect drawn_times(tab, ".scene-change", 600).map(it => (it.0 + it.1) / 2) == [400, 205]
  height = tab.bounding_box(css("#track")).height
  expect tab.bounding_boxes(css(".scene-change")).all(line => line.height == height)

  expect drawn_times(tab, ".reach", 600) == [(30, 200)]
  choose_event(tab, "Rain")
  expect drawn_times(tab, ".reach", 600) == [(205, 400)]
  expect drawn_times(tab, ".stay", 600) == [(50, 150), (210, 460)]
}

test "a film with no scene changes has no row for them" {
  tab = open_with(usual_film(600, [], []))
  expect tab.texts(css(".lane-names span")) == ["Events", "Narration", "Soundtrack"]
  tab.press("s")
  expect tab.texts(css(".lane-names span, .scene"))[3..] == ["Scenes", "Scene 1"]
}

test "a freeze at a change is drawn on its own scene's side" {
  [before, after] = drawn_times(open_with(harbor_film()), ".freeze", 300) else panic("not two")
  expect before.0 < before.1 and before.1 == 88 and after.0 == 88 and after.0 < after.1
}

test "the selected event's “Start at” is marked in place of the shading, whether or not it fits" {
  events = [
    Event { at: 100, note: "Boats", long: "Boats at anchor." },
    Event { at: 500, note: "Tom" },
  ]
  tab = open_with(with_changes(usual_film(600, [], events), [300]))
  for start in [250, 350] {
    enter(tab, "Start at", show(start))
    expect drawn_times(tab, ".chosen-start", 600).map(it => (it.0 + it.1) / 2) == [start]
    expect tab.count(css(".reach")) == 0
  }

  choose_event(tab, "Tom")
  expect drawn_times(tab, ".reach, .chosen-start", 600) == [(480, 550)]
  choose_event(tab, "Boats")
  enter(tab, "Start at", "")
  expect drawn_times(tab, ".reach, .chosen-start", 600) == [(80, 150)]
}
