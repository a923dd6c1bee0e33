import ./film { Event }

test "the spoken words join up into the text again" (text: Text) {
  expect spoken_words(text).join("").trim() == words_in(text).join(" ")
}

test "words that are joined by a dash or dots are each given time" {
  expect Event { at: 0, long: "Door opens—nobody there…silence...then/now" }.word_count(:long) == 7
  expect Event { at: 0, long: "“Nell's well-worn hat,” she says." }.word_count(:long) == 5
}

test "a word that has digits counts as one word for each, and its letters add nothing" {
  wordings = ["London, 1984.", "Room 7.", "221B", "A 25-year-old", "10:30", "The 1st door"]
  expect wordings.map(long => Event { at: 0, long }.word_count(:long)) == [5, 2, 3, 3, 4, 3]
}

test "a wording has as many words as were written, whatever marks are between them" (
  marks: List<Char>,
) {
  joiners = ['-', '\u{2010}', '\u{2011}', '\'', '’']
  breaks = marks.filter(it => unicode.is_punctuation_or_symbol(it) and not joiners.has(it))
  space = each("", " ")
  gaps = breaks.map(mark => "{mark}{space}") + [each("--", "—", "...", " ")]
  wording = "(It's{gaps.map(gap => "{gap}far-off").join("")}.)"
  expect Event { at: 0, short: wording }.word_count(:short) == gaps.size + 1
}

const silent_marks = "-‐–—―.…·•,:;\"'“”„‘’«»‹›()[]\{}?!¿¡。、？！：「」،؟"
const spoken_signs = "&+=%#@*/<>$€°§×→♪"

test "marks that stand alone take time just if one of them may be spoken" (
  groups: List<(u8, List<u8>)>,
  has_words: Bool,
) {
  silent = silent_marks.chars.list()
  marks = silent + spoken_signs.chars.list()
  var runs = List<Text>(), expected = 0
  for (first, rest) in groups {
    drawn = ([first] + rest[..min(rest.size, 2)]).map(number => marks[number % marks.size])
    runs.push(drawn.map(mark => "{mark}").join(""))
    if not drawn.all(mark => silent.has(mark)) { expected += 1 }
    if has_words and first % 2 == 0 {
      runs.push("gull")
      expected += 1
    }
  }

  event = Event { at: 0, long: runs.join(each(" ", "\u{a0}", "\n")) }
  expect event.word_count(:long) == expected
  expect event.name() == (if expected == 0 { "Untitled event" } else { runs.join(" ") })
  expect spoken_words(event.long).join("").trim() == runs.join(" ")
}

test "a lone mark is silent or spoken, whether it's before, between or after the words" {
  for (marks, expected) in [(silent_marks, 2), (spoken_signs, 5)] {
    for mark in marks.chars {
      expect Event { at: 0, long: "{mark} Tom {mark} waits {mark}" }.word_count(:long) == expected
    }
  }
}

table Piece    | text: Str  | digits: Int {
  letters      | "th"       | 0
  accented     | "é"        | 0
  hyphenated   | "-year"    | 0
  possessive   | "’s"       | 0
  zero         | "0"        | 1
  year         | "1984"     | 4
  arabic_digit | "\u{667}"  | 1
  wide_digit   | "\u{ff17}" | 1
}

test "each word counts once for each digit in it, or else once" (
  words: List<(Piece, List<Piece>)>,
) {
  gap = each(" ", ", ", ":", "—")
  written = words.map(((first, rest)) => [first] + rest)
  wording = written.map(pieces => pieces.map(piece => piece.text).join("")).join(gap)
  expect Event { at: 0, long: wording }.word_count(:long)
    == written.sum(pieces => max(pieces.sum(piece => piece.digits), 1))
}

test "speaking time is rounded up, and ends with a breath" {
  expect Pace { words_per_minute: 120, breath: 0 }.time_for(7) == 35
  expect Pace { words_per_minute: 160, breath: 3 }.time_for(3) == 12 + 3
}

test "the words within a time fit it, and one more doesn't" (pace: Pace, time: u8) {
  words = pace.words_within(time)
  expect words == 0 or pace.time_for(words) <= time
  expect pace.time_for(words + 1) > time
}
