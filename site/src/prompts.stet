// A prompt tells the narrator what they'll hear just before a line.
//
// It mustn't name words that have already been heard, or the narrator would start early. Words are
// compared as they're heard, with no capitals, marks or speakers' names.
import unicode
import ./cues { Cue }
import ./film { Film, Sound }
import ./pace { spoken_words }
import ./spacing { words_in }
import ./timecode { show_length }

// A sound that ended longer ago than this is no use as a prompt.
const longest_wait = 20
const prompt_words = 4
const longest_name = 4
const apostrophes = ["'", "’", "‘", "\u{2bc}"]

// What a prompt gives of a sound: its caption, all that's said, or just the last few words.
type Extent = caption | whole | last_words
data Quote { words: Text, extent: Extent }

// A prompt says how long to wait, or a narrator who went by it could start a surprise early.
// There's none if they have spoken since the sound, or could take something earlier for it.
pub fn prompt_for(film: Film, cue: Cue, previous_end: Int) -> Text {
  heard = film.sounds.filter(sound => previous_end < sound.end <= cue.start)
  sound = heard.max_by(it => it.end) else return ""
  wait = cue.start - sound.end
  if wait > longest_wait or has_come_before(sound, heard) { return "" }
  quote = quote_of(sound).shown()
  if wait == 0 { "After {quote}" } else { "{show_length(wait)} after {quote}" }
}

fn quote_of(sound: Sound) -> Quote {
  words = words_in(sound.text)
  if sound.kind == :protected or words.is_empty() {
    return Quote { words: sound.caption(), extent: :caption }
  }

  if words.size <= prompt_words { return Quote { words: words.join(" "), extent: :whole } }
  Quote { words: words[words.size - prompt_words..].join(" "), extent: :last_words }
}

fn Quote.shown(self) -> Text {
  match @extent {
    :caption => "[{@words}]"
    :whole => "“{@words}”"
    :last_words => "“…{@words}”"
  }
}

// Whether the end of this sound, which is the last of those heard, can also be heard any sooner.
fn has_come_before(sound: Sound, heard: [Sound]) -> Bool {
  earlier = heard.filter(it => it.end < sound.end).sorted_by(it => it.start)

  // The quote may begin with a speaker's name, or have only marks or a caption.
  (quoted, closing) = (plain_words(quote_of(sound).words), closing_words(sound.text))
  named = closing[max(closing.size - quoted.size, 0)..]
  if named.is_empty() {
    return earlier.any(it => plain_words(quote_of(it).words) == quoted)
  }

  // A sentence may run over several sounds, so all but the very last word is taken together.
  var words = earlier.flat_map(it => audible_words(it.text))
  for last in heard.filter(it => it.end == sound.end) {
    said = audible_words(last.text)
    words.extend(said[..max(said.size - 1, 0)])
  }

  has_phrase(words, named)
}

// An apostrophe is within a word, and any other mark is between two.
fn plain_words(text: Str) -> List<Text> {
  var plain = unicode.name_key(text)
  for apostrophe in apostrophes { plain = plain.replace(apostrophe, "") }
  unicode
    .split_where(plain, character => not unicode.is_word_char(character))
    .filter(word => not word.is_empty())
    .map(word => Text(word))
}

// The words that may be heard, which are all but those that are clearly a speaker's name.
fn audible_words(text: Str) -> List<Text> {
  parts = split_at_colons(text)
  var words = List<Text>()
  for position, part in parts {
    words.append(plain_words(part))
    name = last_phrase(part).join("")
    if parts.get(position + 1) is some(speech) and is_clearly_name(name, speech) {
      words.truncate(words.size - plain_words(name).size)
    }
  }

  words
}

// The words that are surely heard last, which are those after anything that could be a name.
fn closing_words(text: Str) -> List<Text> {
  var words = List<Text>(), follows_name = false
  for part in split_at_colons(text) {
    said = plain_words(part)
    if follows_name and not said.is_empty() { words.clear() }
    words.append(said)
    follows_name = could_be_name(last_phrase(part))
  }

  words
}

// Whether some of these words, whole and one after another, spell the phrase. So "good-bye" is
// heard in "Goodbye", but "Tom" isn't in "Tomorrow".
fn has_phrase(words: [Text], phrase: [Text]) -> Bool {
  letters = phrase.join("")
  for from in 0..words.size {
    var rest = letters[..]
    for word in words[from..] {
      rest = rest.strip_prefix(word) else break
      if rest.is_empty() { return true }
    }
  }

  false
}

// The colon in a time, such as 10:30, doesn't count.
fn split_at_colons(text: Str) -> List<Text> {
  var parts = List<Text>()
  for part in text.replace("：", ":").split(':') {
    is_within_time =
      parts.last()?.bytes.last() is some('0'..='9') and part.bytes.first() is some('0'..='9')
    if is_within_time { parts[parts.size - 1].add(":{part}") } else { parts.push(part) }
  }

  parts
}

// The words since the last mark that could end a sentence or a speaker's turn.
fn last_phrase(text: Str) -> List<Text> {
  words = spoken_words(text)
  last_end = words[..max(words.size - 1, 0)].find_last_where(word => {
    word.trim().chars.list().last() is some(last)
      and not (unicode.is_word_char(last) or last == ',')
  })

  words[(last_end else -1) + 1..]
}

// "Old man: run!" and "I said: run!" look alike, so a speaker's name has two definitions. The
// quote's words lose whatever could be one, and the earlier words lose only what clearly is. Either
// way a doubt drops the prompt, which only leaves the narrator to go by the Start time.
//
// A long phrase could end in a name, if its last word isn't in small letters.
fn could_be_name(phrase: [Text]) -> Bool {
  phrase.size <= longest_name or not starts_small(phrase[phrase.size - 1])
}

// "NELL: oh" and "Old Tom: Oh" have one, but "Look: a cake" and "Listen, Tom: Run" don't.
fn is_clearly_name(name: Str, speech: Str) -> Bool {
  words = spoken_words(name)
  if words.size > longest_name or name.has(',') or words.any(word => starts_small(word)) {
    return false
  }

  not speech.is_blank()
    and not (name.chars.list().any(unicode.is_lower) and starts_small(speech.trim()))
}

fn starts_small(text: Str) -> Bool {
  text.chars.list().first() is some(first) and unicode.is_lower(first)
}
