// How long the narrator takes to say something.
import json { Json }
import unicode
import ./timecode { tenths_per_minute }

pub type WordsPerMinute = Int where 80 <= it <= 240
pub type Breath = Int where 0 <= it <= 10

pub data Pace is Json {
  words_per_minute: WordsPerMinute = 160,
  // A pause after each description, so that its last word doesn't run into the next sound.
  breath: Breath = 3,
}

// Text that's pasted from a document can have no-break, thin or wide spaces between its words.
pub fn words_in(text: Str) -> List<Str> { unicode.words(text) }

// The time for this many words and the breath after them.
pub fn Pace.time_for(self, words: Size) -> Int {
  // The narrator never has to go faster than the pace, and has less than a tenth to spare.
  claim (result - @breath) * @words_per_minute >= words * tenths_per_minute
  claim (result - @breath - 1) * @words_per_minute < words * tenths_per_minute
  claim result >= 0

  (words * tenths_per_minute).ceil_div(@words_per_minute) + @breath
}

// The most words that can be said in this time, with the breath after them.
pub fn Pace.words_within(self, time: Int) -> Int {
  max(time - @breath, 0) * @words_per_minute / tenths_per_minute
}

// How many words the narrator has begun, this long after starting.
pub fn Pace.words_begun(self, elapsed: Int) -> Int {
  elapsed * @words_per_minute / tenths_per_minute + 1
}
