test "words are split at any kind of space" {
  expect words_in("  A gull\nlands,\u{a0}wet. ") == ["A", "gull", "lands,", "wet."]
  expect words_in(" \n\u{a0}").is_empty()

  // Words that were counted as one would get too little time, and run into the next line.
  for space in ["\u{b}", "\u{85}", "\u{2003}", "\u{2009}", "\u{2028}", "\u{202f}", "\u{3000}"] {
    expect words_in("A{space}gull{space}") == ["A", "gull"]
  }
}

test "tidying leaves one plain space between words, and none around them" {
  expect tidy("  A gull\nlands,\u{a0} wet. ") == "A gull lands, wet." and tidy(" \n\u{a0}") == ""
}
