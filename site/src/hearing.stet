// A sound's words as the narrator hears them, with no capitals, marks or speakers' names.
//
// "Old man: run!" and "I said: run!" look alike. Where there's doubt, this leans toward words
// having been heard, since a missing prompt only leaves the narrator to go by the Start time.
import unicode
import ./pace { spoken_words }

const longest_name = 4
const apostrophes = ["'", "’", "‘", "\u{2bc}"]

// An apostrophe is within a word, and any other mark is between two.
pub fn plain_words(text: Str) -> List<Text> {
  var plain = unicode.name_key(text)
  for apostrophe in apostrophes { plain = plain.replace(apostrophe, "") }
  unicode
    .split_where(plain, character => not unicode.is_word_char(character))
    .filter(word => not word.is_empty())
    .map(word => Text(word))
}

// The words that may be heard, which are all but those that are clearly a speaker's name.
pub fn audible_words(text: Str) -> List<Text> {
  parts = split_at_colons(text)
  var words = List<Text>()
  for position, part in parts {
    words.append(plain_words(part))
    name = last_phrase(part).join("")
    if parts.get(position + 1) is some(speech) and is_clearly_name(name, speech) {
      words.truncate(words.size - plain_words(name).size)
    }
  }

  words
}

// The words that are surely heard last, which are those after anything that could be a name.
pub fn closing_words(text: Str) -> List<Text> {
  var words = List<Text>(), follows_name = false
  for part in split_at_colons(text) {
    said = plain_words(part)
    if follows_name and not said.is_empty() { words.clear() }
    words.append(said)
    phrase = last_phrase(part)
    follows_name = phrase.size <= longest_name or not starts_small(phrase[phrase.size - 1])
  }

  words
}

// Whether some of these words, whole and one after another, spell the phrase. So "good-bye" is
// heard in "Goodbye", but "Tom" isn't in "Tomorrow".
pub fn has_phrase(words: [Text], phrase: [Text]) -> Bool {
  letters = phrase.join("")
  for from in 0..words.size {
    var rest = letters[..]
    for word in words[from..] {
      rest = rest.strip_prefix(word) else break
      if rest.is_empty() { return true }
    }
  }

  false
}

// The colon in a time, such as 10:30, doesn't count.
fn split_at_colons(text: Str) -> List<Text> {
  var parts = List<Text>()
  for part in text.replace("：", ":").split(':') {
    is_within_time =
      parts.last()?.bytes.last() is some('0'..='9') and part.bytes.first() is some('0'..='9')
    if is_within_time { parts[parts.size - 1].add(":{part}") } else { parts.push(part) }
  }

  parts
}

// The words since the last mark that could end a sentence or a speaker's turn.
fn last_phrase(text: Str) -> List<Text> {
  words = spoken_words(text)
  last_end = words[..max(words.size - 1, 0)].find_last_where(word => {
    word.trim().chars.list().last() is some(last)
      and not (unicode.is_word_char(last) or last == ',')
  })

  words[(last_end else -1) + 1..]
}

// "NELL: oh" and "Old Tom: Oh" have one, but "Look: a cake" and "Listen, Tom: Run" don't.
fn is_clearly_name(name: Str, speech: Str) -> Bool {
  words = spoken_words(name)
  if words.size > longest_name or name.has(',') or words.any(word => starts_small(word)) {
    return false
  }

  not speech.is_blank()
    and not (name.chars.list().any(unicode.is_lower) and starts_small(speech.trim()))
}

fn starts_small(text: Str) -> Bool {
  text.chars.list().first() is some(first) and unicode.is_lower(first)
}
