// What the page tests share.
import test_tabs { BrowserTab, css }

pub fn choose_event(tab: BrowserTab, name: Str) { tab.click(css(".event-name", text: name)) }

// Types in a field that waits for Enter.
pub fn enter(tab: BrowserTab, field: Str, text: Str) {
  tab.type(field, text)
  tab.press_in(field, "enter")
}

pub fn outcomes(tab: BrowserTab) -> List<Text> { tab.texts(css(".event-row .badge")) }

pub fn verdict_of(tab: BrowserTab) -> List<Text> { tab.texts(css(".verdict strong, .verdict p")) }
