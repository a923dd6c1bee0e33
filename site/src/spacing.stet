// The spaces in a text.
import unicode

// Text that's pasted from a document can have no-break, thin or wide spaces between its words.
pub fn words_in(text: Str) -> List<Str> { unicode.words(text) }

// The same words, with one plain space between each two and none at either end.
pub fn tidy(text: Str) -> Text { words_in(text).join(" ") }
