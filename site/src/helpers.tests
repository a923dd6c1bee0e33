// What the page tests share.
import json
import test_tabs { BrowserTab, css, open_tab }
import ./film { Film }

// Opens the page on this film, in place of the example.
pub fn open_with(film: Film) -> BrowserTab {
  tab = open_tab("/")
  tab.store(:local, "film", json.encode(film))
  tab
}

pub fn open_file(tab: BrowserTab, contents: [u8]) {
  tab.add_file("film.json", "application/json", contents)
  tab.type(css("header input[type=file]"), "film.json")
}

pub fn choose_event(tab: BrowserTab, name: Str) { tab.click(css(".event-name", text: name)) }

// Types in a field that waits for Enter.
pub fn enter(tab: BrowserTab, field: Str, text: Str) {
  tab.type(field, text)
  tab.press_in(field, "enter")
}

pub fn outcomes(tab: BrowserTab) -> List<Text> { tab.texts(css(".event-row .badge")) }

pub fn open_paste_dialog(tab: BrowserTab) {
  tab.click("Soundtrack")
  tab.click("Paste dialogue")
}

pub fn type_dialogue(tab: BrowserTab, text: Str) {
  open_paste_dialog(tab)
  tab.type("Dialogue times", text)
}

pub fn verdict_of(tab: BrowserTab) -> List<Text> { tab.texts(css(".verdict strong, .verdict p")) }

// The film times at the left and right edges of each of these things on the timeline, as measured
// in the browser.
pub fn drawn_times(tab: BrowserTab, selector: Str, length: Int = 730) -> List<(Int, Int)> {
  track = tab.bounding_box(css("#track"))
  tab.bounding_boxes(css(selector)).map(
    box => (
      ((box.x - track.x) / track.width * F64(length)).round().to_int_clamped(-99, 99_999),
      ((box.x + box.width - track.x) / track.width * F64(length)).round()
        .to_int_clamped(-99, 99_999),
    )
  )
}
