import ./timecode { show }

fn sounds_in(text: Str) -> List<Text> {
  pasted = read_pasted(text)
  expect pasted.problems.is_empty()
  pasted.sounds.map(sound => "{sound.start}-{sound.end} {sound.kind.name}: {sound.text}")
}

fn problems_in(text: Str) -> List<(Int, Mistake)> {
  read_pasted(text).problems.map(problem => (problem.line_number, problem.mistake))
}

test "SubRip is read, with its times rounded outward and its styling removed" {
  text = "\u{feff}1\r\n00:00:01,290 --> 00:00:03,010\r\n\{\\an8}<i>Hello,</i>\r\nNell.\r\n\r\n"
    + "2\r\n00:01:00,000 --> 00:01:02,000\r\n[ Foghorn ]\r\n"
  expect sounds_in(text) == ["12-31 dialogue: Hello, Nell.", "600-620 protected: Foghorn"]
}

test "WebVTT is read, less its header, notes, names and layout" {
  text = """
    WEBVTT - A film
    Kind: captions

    NOTE checked by Ann
    on Monday

    opening
    00:01.000 --> 00:02.500 align:start position:10%
    <v Nell>Fish &amp; chips?

    00:03.000 --> 00:04.000
    ♪ La la ♪
    """
  expect sounds_in(text) == ["10-25 dialogue: Fish & chips?", "30-40 protected: ♪ La la ♪"]
}

test "a plain list can be written in many ways" {
  text =
    "0:04-0:07.5 Hello\n8 to 9: [sighs] Well [coughs]\n\n10\t11.5\t(Thunder)\n12 – 13\n14, 15, Yes"
  expect sounds_in(text) == [
    "40-75 dialogue: Hello",
    "80-90 dialogue: [sighs] Well [coughs]",
    "100-115 protected: Thunder",
    "120-130 dialogue: ",
    "140-150 dialogue: Yes",
  ]
}

test "missing blank lines lose no dialogue" {
  text = "1\n0:01 --> 0:02\n3 2 1 go!\n2\n0:03 --> 0:04\nTwo\n0:05 - 0:06 Three"
  expect sounds_in(text)
    == ["10-20 dialogue: 3 2 1 go!", "30-40 dialogue: Two", "50-60 dialogue: Three"]
}

test "each line that can't be read is reported" {
  expect problems_in("0:01 - 0:02 Fine\nHello\n0:09 - 0:08 Back\n0:10 Only a start\n5 5\n1:75 1:80")
    == [(2, :no_times), (3, :backward), (4, :no_times), (5, :backward), (6, :no_times)]
  expect problems_in("1\n00:00:0x,000 --> 00:00:02,000\nHello\nthere") == [(2, :no_times)]
  expect problems_in("").is_empty()
}

test "any times that are written out are read back" (spans: List<(Time, Time)>, is_subrip: Bool) {
  expected = spans.filter(span => span.0 < span.1)
  var text = ""
  for number, (start, end) in expected {
    text.add(
      if is_subrip {
        "{number}\n{show(start)} --> {show(end)}\n42\n\n"
      } else {
        "{show(start)} {show(end)} 42\n"
      }
    )
  }

  expect sounds_in(text) == expected.map(span => "{span.0}-{span.1} dialogue: 42")
}

test "no text makes the reader panic" (words: Text) {
  for text in [words, "1 --> 2\n{words}", "1 2 [{words}", "1{words}2"] { _ = read_pasted(text) }
}
