// How long the narrator takes to say something.
import json { Json }
import unicode
import ./spacing { words_in }
import ./timecode { tenths_per_minute }

pub type WordsPerMinute = Int where 80 <= it <= 240
pub type Breath = Int where 0 <= it <= 10

pub data Pace is Json {
  words_per_minute: WordsPerMinute = 160,
  // A pause after each description, so that its last word doesn't run into the next sound.
  breath: Breath = 3,
}

// A hyphen or an apostrophe is part of a word.
const joiners = ["-", "\u{2010}", "\u{2011}", "'", "’"]

// Dots, commas and the like, in the scripts that have their own. Unicode files them with signs that
// may be spoken, such as & and %.
const silent_punctuation = ".…‥⋯·•,:;\"'?!¿¡‽‼⁇⁈⁉。．・、，：；\u{ff02}＇？！،؛؟۔।॥\u{37e}\u{387}"

// Whether there's nothing here to say.
pub fn is_silent(text: Str) -> Bool {
  for character in text.chars {
    if not (character.is_space() or is_silent_mark(character)) { return false }
  }

  true
}

fn is_silent_mark(character: Char) -> Bool {
  match unicode.category(character) {
    :dash_punctuation | :open_punctuation | :close_punctuation => true
    :initial_punctuation | :final_punctuation => true
    :other_punctuation | :math_symbol => silent_punctuation.contains("{character}")
    else => false
  }
}

// The words that each take time to say. Any other marks separate them as a space does, as in
// "opens—nobody". Each keeps the marks and the space after it, so they join up with nothing
// between. Silent marks that stand alone go with the word before them, or else with the first.
pub fn spoken_words(text: Str) -> List<Text> {
  var words = List<Text>()
  for run in words_in(text) {
    var word = "", marks = ""
    for character in run.chars {
      if unicode.is_punctuation_or_symbol(character) {
        marks.push_char(character)
      } else {
        // Marks that open a word, such as a quote, have no word before them to end.
        if word.size > marks.size > 0 and not joiners.has(marks) {
          add_word(edit words, replace(edit word, ""))
        }

        marks.clear()
      }

      word.push_char(character)
    }

    add_word(edit words, "{word} ")
  }

  words
}

fn add_word(edit words: List<Text>, word: Str) {
  if words.last() is some(last) and (is_silent(word) or is_silent(last)) {
    words[words.size - 1].add(word)
  } else {
    words.push(word)
  }
}

// How many words these count as. A number is slow to say, so each digit counts as a word, and any
// letters that go with it add nothing.
pub fn count_words(words: [Text]) -> Size { words.sum(weight_of) }

fn weight_of(word: Str) -> Size {
  if is_silent(word) { 0 } else { max(word.chars.list().count(unicode.is_digit), 1) }
}

// The time for this many words and the breath after them.
pub fn Pace.time_for(self, words: Size) -> Int {
  // The narrator never has to go faster than the pace, and has less than a tenth to spare.
  claim (result - @breath) * @words_per_minute >= words * tenths_per_minute
  claim (result - @breath - 1) * @words_per_minute < words * tenths_per_minute
  claim result >= 0

  (words * tenths_per_minute).ceil_div(@words_per_minute) + @breath
}

// The most words that can be said in this time, with the breath after them.
pub fn Pace.words_within(self, time: Int) -> Int {
  max(time - @breath, 0) * @words_per_minute / tenths_per_minute
}

// How many of these words the narrator has begun, this long after starting.
pub fn Pace.words_begun(self, words: [Text], elapsed: Int) -> Size {
  var counted = 0
  for position, word in words {
    if counted * tenths_per_minute > elapsed * @words_per_minute { return position }
    counted += weight_of(word)
  }

  words.size
}
