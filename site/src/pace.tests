test "words are split at any kind of space" {
  expect words_in("  A gull\nlands,\u{a0}wet. ") == ["A", "gull", "lands,", "wet."]
  expect words_in(" \n\u{a0}").is_empty()

  // Words that were counted as one would get too little time, and run into the next line.
  for space in ["\u{b}", "\u{85}", "\u{2003}", "\u{2009}", "\u{2028}", "\u{202f}", "\u{3000}"] {
    expect words_in("A{space}gull{space}") == ["A", "gull"]
  }
}

test "the spoken words join up into the text again" (text: Text) {
  expect spoken_words(text).join("").trim() == words_in(text).join(" ")
}

test "speaking time is rounded up, and ends with a breath" {
  expect Pace { words_per_minute: 120, breath: 0 }.time_for(7) == 35
  expect Pace { words_per_minute: 160, breath: 3 }.time_for(3) == 12 + 3
}

test "the words within a time fit it, and one more doesn't" (pace: Pace, time: u8) {
  words = pace.words_within(time)
  expect words == 0 or pace.time_for(words) <= time
  expect pace.time_for(words + 1) > time
}
