import unicode
import ./timecode { Time, show }

fn sounds_in(text: Str) -> List<Text> {
  pasted = read_pasted(text)
  expect pasted.problems.is_empty()
  pasted.sounds.map(sound => "{sound.start}-{sound.end} {sound.kind.name}: {sound.text}")
}

fn problems_in(text: Str) -> List<(Int, Mistake)> {
  read_pasted(text).problems.map(problem => (problem.line_number, problem.mistake))
}

test "SubRip is read, with its times rounded outward and its styling removed" {
  text = "\u{feff}1\r\n00:00:01,290 --> 00:00:03,010\r\n\{\\an8}<i>Hello,</i>\r\nNell.\r\n\r\n"
    + "2\r\n00:01:00,000 --> 00:01:02,000\r\n[ Foghorn ]\r\n"
  expect sounds_in(text) == ["12-31 dialogue: Hello, Nell.", "600-620 protected: Foghorn"]
}

test "WebVTT is read, less its header, notes, names and layout" {
  text = """
    WEBVTT - A film
    Kind: captions

    NOTE checked by Ann
    on Monday

    opening
    00:01.000 --> 00:02.500 align:start position:10%
    <v Nell>Fish<00:01.500> <00:01.600>&amp; chips?

    00:03.000 --> 00:04.000
    ♪ La la ♪
    """
  expect sounds_in(text) == ["10-25 dialogue: Fish & chips?", "30-40 protected: ♪ La la ♪"]
}

test "words that only look like layout or styling are kept" {
  expect sounds_in("0:04 - 0:07 The bottom line: we leave\n8 - 9 If x < 3 then <i>y</i> > 2")
    == ["40-70 dialogue: The bottom line: we leave", "80-90 dialogue: If x < 3 then y > 2"]
}

test "four escapes are decoded, each of them once, and any other is kept" {
  expect sounds_in("1 - 3 Tom&nbsp;&amp; Nell &lt;i&gt; can&#39;t")
    == ["10-30 dialogue: Tom & Nell <i> can&#39;t"]
  expect sounds_in("1 - 3 &amp;lt;") == ["10-30 dialogue: &lt;"]
}

test "a dot in a time is a decimal point" {
  expect sounds_in("1.05 - 1.10 Hi") == ["10-11 dialogue: Hi"]
}

test "a plain list can be written in many ways" {
  text =
    "0:04-0:07.5 Hello\n8 to 9: [sighs] Well [coughs]\n\n10\t11.5\t(Thunder)\n12 – 13\n14, 15, Yes"
  expect sounds_in(text) == [
    "40-75 dialogue: Hello",
    "80-90 dialogue: [sighs] Well [coughs]",
    "100-115 protected: Thunder",
    "120-130 dialogue: ",
    "140-150 dialogue: Yes",
  ]
}

test "missing blank lines lose no dialogue" {
  text = "1\n0:01 --> 0:02\n3 2 1 go!\n2\n0:03 --> 0:04\nTwo\n"
  expect problems_in("{text}0:05 - 0:06 Three") == [(7, :unclear)]
  expect sounds_in("{text}\n0:05 - 0:06 Three")
    == ["10-20 dialogue: 3 2 1 go!", "30-40 dialogue: Two", "50-60 dialogue: Three"]
}

test "each line that can't be read is reported" {
  expect problems_in("0:01 - 0:02 Fine\nHello\n0:09 - 0:08 Back\n0:10 Only a start\n5 5\n1:75 1:80")
    == [(2, :no_times), (3, :backward), (4, :no_times), (5, :backward), (6, :no_times)]
  expect problems_in("1\n00:00:0x,000 --> 00:00:02,000\nHello\nthere") == [(2, :no_times)]
  expect problems_in("").is_empty()
}

test "a note doesn't swallow the rows below it" {
  expect sounds_in("0:01 - 0:02 A\nNOTE check these\n4 - 7 Hello\n9 - 11 There")
    == ["10-20 dialogue: A", "40-70 dialogue: Hello", "90-110 dialogue: There"]
  expect sounds_in("NOTE checked on the 8th\nby Ann\n4 7 Hello") == ["40-70 dialogue: Hello"]
  expect problems_in("NOTE check these\n0:10 Only a start") == [(2, :no_times)]
  expect problems_in("NOTE check these\nNELL 4 - 7 Hello") == [(2, :no_times)]
  expect problems_in("WEBVTT\n\nNOTE check these\n4 - 7 Hello") == [(4, :unclear)]
}

test "a row that has an arrow doesn't swallow the rows below it" {
  expect sounds_in("0:01 --> 0:03 Hello\n5 - 7 There\n9 - 11 Again")
    == ["10-30 dialogue: Hello", "50-70 dialogue: There", "90-110 dialogue: Again"]
  expect sounds_in("0:01 --> 0:03 Hello\nthere") == ["10-30 dialogue: Hello there"]
  expect problems_in("0:01 --> 0:03 Hello\n7 - 5 There") == [(2, :backward)]
  expect problems_in("0:01 --> 0:03 Hello\n5 - There") == [(2, :no_times)]
}

test "a row's number isn't taken for its start" {
  expect problems_in("1 0:04 0:07 Hello\n2 0:09 0:11 There") == [(1, :doubtful), (2, :doubtful)]
  for row in [
    "1 4 7 Hi", "1 4 - 7 Hi", "1 - 0:04 0:07", "1, 4.5, 7.5", "1: 0:04 --> 0:07", "9 4 7",
  ] {
    expect problems_in(row) == [(1, :doubtful)]
  }

  expect problems_in("1 0:04 Only a start\n2 0:09 / 0:11 There") == [(1, :doubtful), (2, :doubtful)]
  expect sounds_in("58 - 1:02 Hello") == ["580-620 dialogue: Hello"]
  expect sounds_in("4 - 7 3 blind mice\n0:08 0:09 3 2 1 go!\n0:10 - 0:11 10:30 already?") == [
    "40-70 dialogue: 3 blind mice",
    "80-90 dialogue: 3 2 1 go!",
    "100-110 dialogue: 10:30 already?",
  ]
}

test "two rows that have run together are reported" {
  for row in ["1 - 2 A 4 - 7 B", "0:01 - 0:02 A\u{2028}0:04 0:07 B", "0:01 --> 0:02 A 4 --> 7 B"] {
    expect problems_in(row) == [(1, :doubtful)]
  }
}

test "what could be times among a subtitle's words is reported" {
  for line in ["5 - 7 There", "5 7", "2) 5 - 7 There", "NELL 0:05 - 0:07 Hi", "0:05 - 0:0x There"] {
    expect problems_in("1\n0:01 --> 0:03\nHello\n{line}\nand so on") == [(4, :unclear)]
  }

  for line in ["9 to 5", "9-1-1, hello?", "10:30, you said.", "Wait 2 to 3 days.", "NOTE TO SELF"] {
    expect sounds_in("1\n0:01 --> 0:03 X1:40 X2:600\n{line}") == ["10-30 dialogue: {line}"]
  }
}

test "only WebVTT gives its subtitles names" {
  for line in ["Hello", "5 - There", "0:05 - 0:0x There"] {
    expect problems_in("{line}\n0:09 --> 0:11 Again") == [(1, :no_times)]
  }

  for name in ["1 - Title crawl", "5a3f0c12-1034-4711-9d0e-77b1c2/12-0"] {
    expect sounds_in("WEBVTT\n\n{name}\n0:09 --> 0:11\nAgain") == ["90-110 dialogue: Again"]
  }

  expect problems_in("WEBVTT\n\n0:05 - 0:0x There\n0:09 --> 0:11") == [(3, :unclear)]
}

test "a subtitle whose arrow has been changed isn't taken for words" {
  expect problems_in("WEBVTT\n00:04.000 —> 00:06.000\nThere\n\n00:07.000 --> 00:08.000\nHi")
    == [(2, :unclear)]
  expect problems_in("0:01 --> 0:03\nHello\n2\n0:04 => 0:06\nThere") == [(4, :unclear)]
}

test "a subtitle whose arrow has become letters or dots isn't taken for words" {
  for line in ["00:00:05,000 --&gt; 00:00:07,000", "00:05.000...00:07.000"] {
    expect problems_in("1\n00:00:01,000 --> 00:00:03,000\nHello\n{line}\nBye") == [(4, :unclear)]
  }

  for line in ["1:23.456 against 1:24.789", "I ran 12:23.456, you ran 12:24.789"] {
    expect sounds_in("1 --> 2\n{line}") == ["10-20 dialogue: {line}"]
  }
}

test "a row whose times a comma runs together isn't taken for words" {
  expect problems_in("1 --> 2\nHello\n0:05,0:07,There") == [(3, :unclear)]
  expect sounds_in("1 --> 2\nAt 10:30,500 came") == ["10-20 dialogue: At 10:30,500 came"]
}

test "a second row on a line is reported, however plainly it's written" {
  for row in ["4.5 - 7.5, 9 - 11, 14 - 16", "0:04 - 0:07.5 Hello 9 - 11 There"] {
    expect problems_in(row) == [(1, :doubtful)]
  }
}

test "a numbered row isn't taken for a subtitle's name" {
  expect problems_in("WEBVTT\n\n1) 5 - 7 There\n0:31 --> 0:33\nHello") == [(3, :unclear)]
}

test "a subtitle's words, its name and a comment don't become sounds of their own" {
  expect problems_in("1\n0:01 --> 0:03\n9:00 to 17:00, every day.") == [(3, :unclear)]
  expect problems_in("WEBVTT\n\n1-20\n0:31 --> 0:33\nHello") == [(3, :unclear)]
  expect problems_in("WEBVTT\n\nNOTE to do\n0:10 - 0:50 needs checking") == [(4, :unclear)]
}

// What each sound says, if the paste's offer is taken.
fn offered_in(text: Str) -> List<Text>? {
  (try read_pasted(text).offer).sounds.map(sound => "{sound.kind.name}: {sound.text}")
}

test "a line that's offered as words is then read as any other line of its subtitle" {
  text = "1 --> 2\nReady?\n1, 2, 3, size:9\nGo!\n\n3 --> 4\n<i>[9:00 to 5:00]</i>\n\n5 - 6 Row"
  expect problems_in(text) == [(3, :unclear), (7, :unclear)]
  expect offered_in(text)
    == ["dialogue: Ready? 1, 2, 3, size:9 Go!", "protected: 9:00 to 5:00", "dialogue: Row"]
}

test "there's no offer for a name or a comment, or beside any other problem" {
  good = "WEBVTT\n\n1 --> 2\n1, 2, 3, go!\n\n"
  expect offered_in(good) is not none and offered_in("1 --> 2\nHello") is none
  for other in [
    "1-20\n0:31 --> 0:33\nHello",
    "NOTE to do\n0:10 - 0:50 needs checking",
    "NOTE 9:00 to 17:00",
    "0:31 --> 0:33 Hello\nNOTE 9:00 to 17:00",
    "1 0:04 0:07 Hello",
    "9 --> 8\n1, 2, 3",
    "Hello",
    "3 --> 4\nThat --> way",
  ] {
    expect offered_in("{good}{other}") is none
    expect offered_in("WEBVTT\n\n{other}\n\n1 --> 2\n1, 2, 3, go!") is none
  }
}

test "there's no offer for a subtitle whose arrow is broken, however that is" (marks: List<Char>) {
  drawn = marks.filter(unicode.is_punctuation_or_symbol).map(mark => "{mark}").join("")
  between = each(drawn, "", "—>", "->", "to", "<")
  for line in [
    "00:00:05,000 {between} 00:00:07,000", "2 00:05.000 {between} 00:07.000. Bye",
    "10:00:05,000 {between} 10:00:07,000", "5.000 {between} 7.000",
  ] {
    expect offered_in("1 --> 2\nHello\n{line}\nBye") is none
  }
}

test "there's an offer for thousands, for one time to the thousandth, and beside word tags" {
  for line in ["1,000 to 2,000 men", "1:02.345 - 1:03.45", "1, 2, <00:01.500>3, <00:01.800>go!"] {
    expect offered_in("1 --> 2\n{line}") is not none
  }
}

test "a word tag needs only its opening bracket among clock times, and both among a subtitle's" {
  expect sounds_in("1 --> 2\nAt 9:00 <10:00") == ["10-20 dialogue: At 9:00 <10:00"]
  expect problems_in("1 --> 2\n00:09.000 <00:10.000") == [(2, :unclear)]
  expect offered_in("1 --> 2\n1, 2, 5.000 <7.000") is none
  expect offered_in("1 --> 2\n1, 2, 5.000 <7.000>") is not none
}

test "a letter in an end time doesn't cut the sound short" {
  expect problems_in("1 - 2O Hello\n0:04 - 0:07.5x") == [(1, :no_times), (2, :no_times)]
  expect sounds_in("8 to 9:Hello") == ["80-90 dialogue: Hello"]
}

test "a strange character or a stray mark in an end time doesn't cut the sound short" {
  expect problems_in("1 - 2\u{41e} Hi\n1 - 2½ Hi") == [(1, :no_times), (2, :no_times)]
  expect problems_in("0:04 - 0:07;9 Hi\n0:01,000 --> 0:03, 900") == [(1, :doubtful), (2, :doubtful)]
  expect sounds_in("8-9[Bang]\n10 - 11; Hi") == ["80-90 protected: Bang", "100-110 dialogue: ; Hi"]
}

test "an end time that's taken is taken whole, whatever is typed in it" (drawn: Char) {
  slip = each("{drawn}", ";", "'", "·", ", ", ": ", "é", "\u{ff15}")
  if tidy(slip).is_empty() or slip == "\u{feff}" { return }
  for sound in read_pasted("0:10 - 0:17{slip}5").sounds { expect sound.text.is_empty() }
}

test "any times that are written out are read back" (spans: List<(Time, Time)>, is_subrip: Bool) {
  expected = spans.filter(span => span.0 < span.1)
  var text = ""
  for number, (start, end) in expected {
    text.add(
      if is_subrip {
        "{number}\n{show(start)} --> {show(end)}\n42\n\n"
      } else {
        "{show(start)} {show(end)} 42\n"
      }
    )
  }

  expect sounds_in(text) == expected.map(span => "{span.0}-{span.1} dialogue: 42")
}

test "the advice names the three hours just when a time is past them" (early: Time, excess: u64) {
  late = i128(timecode.longest_film) + i128(excess) + 1
  seconds = "{late / 10}.{late % 10}"
  clock = "{late / 36_000}:{late / 600 % 60}:{late / 10 % 60},{late % 10}00"
  for too_late in [seconds, clock, "3:00:00.101", "181:00", "9".repeat(30)] {
    for (start, end) in [(show(early), too_late), (too_late, too_late), (too_late, show(early))] {
      for text in [
        "{start} - {end} Hello",
        "1\n{start} --> {end}\nHello",
        "NOTE check\n{start} {end}",
        "WEBVTT\n\nname\n{start} --> {end} line:0\nHello",
        "1 --> 2 Hi\n{start} to {end}",
      ] {
        expect advice_for(text).map(advice => advice.contains("three hours")) == [true]
      }
    }
  }

  for not_a_time in ["", "1:75", "10:75:00", "10:00:00:00", "10:00:0x"] {
    expect advice_for("{show(early)} --> {not_a_time}") == [Mistake.no_times.advice]
  }
}

fn advice_for(text: Str) -> List<Str> {
  read_pasted(text).problems.map(problem => problem.mistake.advice)
}

test "no text makes reading a paste panic" (words: Text) {
  for text in [words, "1 --> 2\n{words}", "1 2 [{words}", "1{words}2"] { _ = read_pasted(text) }
}

// The proof goes by the reader's own idea of which lines hold times. These tests go by the
// writer's.
table Written       | pattern: Str                              | is_fit_for_list: Bool {
  clock_row         | "0:$1 - 0:$2 Hello"                       | true
  seconds_row       | "$1 - $2 Hello"                           | true
  spaced_row        | "$1\t$2"                                  | true
  worded_row        | "$1 to $2: [Bang]"                        | true
  arrow_row         | "0:$1 --> 0:$2 Hello"                     | true
  subtitle          | "0:$1 --> 0:$2\nHello"                    | false
  numbered_subtitle | "7\n00:00:$1,000 --> 00:00:$2,000\nHello" | false
  numbered_row      | "1 0:$1 0:$2 Hello"                       | false
  numbered_seconds  | "1 $1 $2 Hello"                           | false
  listed_row        | "1) $1 - $2 Hello"                        | false
  spoken_row        | "NELL 0:$1 - 0:$2 Hello"                  | false
  joined_rows       | "0:01 - 0:02 Hi 0:$1 - 0:$2 Hello"        | false
  blank             | ""                                        | true
  note              | "NOTE check these"                        | true
  header            | "WEBVTT"                                  | false
  words             | "and so on"                               | false
  number            | "8"                                       | false
}

test "whatever three things follow one another, a paste has all their times or is refused" {
  for first in Written.all {
    for second in Written.all {
      for third in Written.all {
        expect_nothing_lost([first, second, third], "\n")
        expect_nothing_lost([:header, first, second, third], "\n")
      }
    }
  }
}

type Mixture = List<Written> where it.size <= 12

test "a long mixture of rows and subtitles has all its times or is refused, with any line ending" (
  parts: Mixture,
) {
  expect_nothing_lost(parts, each("\n", "\r\n", "\r"))
  expect_nothing_lost(parts.filter(part => part.is_fit_for_list), "\n")
}

fn expect_nothing_lost(parts: [Written], line_ending: Str) {
  var text = "", expected = List<(Time, Time)>(), written = List<Text>()
  for position, part in parts {
    (start, end) = (10 + position * 4, 13 + position * 4)
    line = part.pattern.replace("$1", "{start}").replace("$2", "{end}")
    text.add("{line}\n".replace("\n", line_ending))
    if part.pattern.contains("$1") {
      expected.push((start * 10, end * 10))
      written.push(tidy(line))
    }
  }

  pasted = read_pasted(text)
  if parts.all(part => part.is_fit_for_list) { expect pasted.problems.is_empty() }
  if pasted.problems.is_empty() {
    expect pasted.sounds.map(sound => (sound.start, sound.end)) == expected
  }

  // An offer leaves out just the times on the lines that it shows.
  if pasted.offer is some(offer) {
    for position in reverse 0..written.size {
      if offer.queries.any(query => query.text == written[position]) {
        _ = expected.remove(position)
      }
    }

    expect offer.sounds.map(sound => (sound.start, sound.end)) == expected
  }
}

test "two clock times aren't lost, whatever marks stand between them" (marks: List<Char>) {
  drawn = marks.filter(unicode.is_punctuation_or_symbol).map(mark => "{mark}").join("")
  between = each(drawn, "--", "- ->", "–>", "=>", "➔", "\u{f0e0}", "/")
  above = each("", "WEBVTT\n", "NOTE check\n", "0:01 --> 0:02\nHi\n", "0:01 - 0:02 Hi ")
  expect_kept_or_refused("{above}0:14 {between} 0:17\n0:20 --> 0:21")
}

test "two clock times aren't lost when only dots and commas stand between them" (
  are_dots: List<Bool>,
) {
  between = each(".", ",") + are_dots.map(is_dot => if is_dot { "." } else { "," }).join("")
  above = each("", "WEBVTT\n", "NOTE check\n", "0:01 --> 0:02\nHi\n", "0:01 - 0:02 Hi ")
  for start in ["0:14", "0:14.0", "00:00:14,000", "NELL 0:14"] {
    expect_kept_or_refused("{above}{start}{between}0:17\n0:20 --> 0:21")
  }
}

test "the second of two rows on a line isn't lost, however each is written" {
  forms = ["$1 - $2", "$1 $2", "$1 to $2", "$1.0-$2.0", "$1 - $2.0", "0:$1 - 0:$2", "0:$1 --> 0:$2"]
  for first in forms {
    for second in forms {
      for between in [" ", ", ", "; ", " Hello ", "\u{2028}"] {
        row = first.replace("$1", "10").replace("$2", "12")
        expect_kept_or_refused("{row}{between}{second.replace("$1", "14").replace("$2", "17")}")
      }
    }
  }
}

test "a subtitle isn't lost or offered as words, whatever its arrow has become" (drawn: Text) {
  between = each(" {tidy(drawn)} ", "--&gt;", " bis ", "..", "...", "<", ">")
  above = each("WEBVTT\n", "NOTE check\n", "0:01 --> 0:02\n", "0:01 --> 0:02\nHi\n2\n")
  for (start, end) in [("00:00:14,000", "00:00:17,000"), ("00:14.000", "00:17.000")] {
    pasted = read_pasted("{above}{start}{between}{end}\nBye")
    expect pasted.offer is none
    expect not pasted.problems.is_empty() or pasted.sounds.any(it => it.start == 140)
  }
}

type Phrase = List<Token> where 1 <= it.size <= 5

table Token | text: Str {
  word      | "Hello "
  low       | "2"
  high      | "30"
  morning   | "9:00"
  evening   | "17:00"
  space     | " "
  dash      | "-"
  to        | " to "
  comma     | ", "
}

test "a subtitle's words are taken or offered as they were written, whatever they are" (
  phrase: Phrase,
) {
  said = tidy("{each("", "2-", "9:00 to ")}{phrase.map(token => token.text).join("")}")
  pasted = read_pasted("1\n00:00:01,000 --> 00:00:03,000\n{said}\n")
  expect (pasted.offer?.sounds else pasted.sounds) == [Sound { start: 10, end: 30, text: said }]
}

test "a good subtitle file gives just its subtitles, whatever they say, or is refused" (
  phrase: Phrase,
) {
  said = "{each("", "2-", "9:00 to ")}{phrase.map(token => token.text).join("")}"
  for text in [
    "1\n00:00:01,000 --> 00:00:03,000\n{said}\n",
    "1\n00:00:01,000 --> 00:00:03,000\nHello\n{said}\n",
    "WEBVTT\n\n{said}\n00:01.000 --> 00:03.000\nHello\n",
    "WEBVTT\n\nNOTE\n{said}\n\n00:01.000 --> 00:03.000\nHello\n",
  ] {
    pasted = read_pasted(text)
    if pasted.problems.is_empty() {
      expect pasted.sounds.map(it => (it.start, it.end)) == [(10, 30)]
    }
  }
}

table Spoken | text: Str {
  plain      | "we"
  line       | "line:"
  position   | "position:"
  size       | "size:"
  less       | "<"
  more       | ">"
  open       | "\{"
  close      | "}"
  and_sign   | "&"
}

test "what's said is kept word for word, in a row or a subtitle" (words: List<Spoken>) {
  said = (["So"] + words.map(word => "{word.text}")).join(" ")
  for text in ["1 - 2 {said}", "1 --> 2 {said}", "1 --> 2 line:0 size:50%\n<i>{said}</i>"] {
    expect sounds_in(text) == ["10-20 dialogue: {said}"]
  }
}

// The text says that something is heard from 0:14 to 0:17.
fn expect_kept_or_refused(text: Str) {
  pasted = read_pasted(text)
  expect not pasted.problems.is_empty()
    or pasted.sounds.any(it => it.start == 140 and it.end == 170)
}

test "a sound covers all of its subtitle, and less than a tenth more at each end" (
  from: u16,
  length: u16,
) {
  to = Int(from) + length + 1
  sound = read_pasted("{in_seconds(from)} --> {in_seconds(to)}\nHello").sounds[0]
  expect Int(from) - 100 < sound.start * 100 <= from and to <= sound.end * 100 < to + 100
}

fn in_seconds(milliseconds: Int) -> Text {
  "{milliseconds / 1000},{(milliseconds % 1000).zero_pad(3)}"
}

test "a line of only spaces can part two subtitles, or two rows" {
  for text in [
    "1\n00:00:01,000 --> 00:00:03,000\nHello\n \n2\n00:00:05,000 --> 00:00:07,000\nBye",
    "WEBVTT\n \nintro\n00:01.000 --> 00:03.000\nHello\n \noutro\n00:05.000 --> 00:07.000\nBye",
    "1 - 3 Hello\n \n5 - 7 Bye",
    "1 --> 3 Hello\n \n5 - 7 Bye",
  ] {
    expect sounds_in(text) == ["10-30 dialogue: Hello", "50-70 dialogue: Bye"]
  }
}

test "a row below a subtitle and a line of only spaces is offered as the subtitle's words" {
  expect read_pasted("1\n00:00:01,000 --> 00:00:03,000\nHello\n \n5 - 7 Bye").offer == Offer {
    queries: [Query { line_number: 5, text: "5 - 7 Bye" }],
    sounds: [Sound { start: 10, end: 30, text: "Hello 5 - 7 Bye" }],
  }
}

test "a line of only spaces ends a WebVTT comment" {
  expect sounds_in("WEBVTT\n\nNOTE check\n \n5 - 7 Bye") == ["50-70 dialogue: Bye"]
}

table Said  | text: Str {
  question  | "Who's there?"
  crowd     | "10 to 50 people came."
  hours     | "9:00 to 17:00, every day."
  countdown | "3 2 1 go!"
  number    | "42"
  noise     | "[Bang]"
}

table Padding | lines: Str {
  nothing     | ""
  space       | " \n"
  several     | "\t\n\u{a0} \n"
}

table Parting | lines: Str {
  empty       | "\n"
  space       | " \n"
  both        | " \n\n \n"
}

data Subtitle {
  says_note: Bool,
  said: List<(Padding, Said)>,
  parting: Parting,
  has_label: Bool,
  has_comment: Bool,
}

test "lines of only spaces, within subtitles or between them, change nothing that's read" (
  subtitles: List<Subtitle>,
  is_webvtt: Bool,
) {
  var text = if is_webvtt { "WEBVTT\n \n" } else { "" }, expected = List<Sound>()
  for position, subtitle in subtitles[..min(subtitles.size, 5)] {
    if subtitle.has_label {
      text.add(if is_webvtt { "intro\n" } else { "{position + 1}\n" })
    }

    text.add("00:0{position}:01.000 --> 00:0{position}:03.000\n")

    // These words begin as a comment does.
    var said: List<Text> = if subtitle.says_note { ["NOTE TO SELF"] } else { [] }
    if subtitle.says_note { text.add(" \nNOTE TO SELF\n") }
    for (padding, line) in subtitle.said[..min(subtitle.said.size, 3)] {
      text.add("{padding.lines}{line.text}\n")
      said.push(line.text)
    }

    text.add(subtitle.parting.lines)
    if subtitle.has_comment and not said.is_empty() {
      text.add("NOTE checked\nby Ann\n{subtitle.parting.lines}")
    }

    (start, end) = (position * 600 + 10, position * 600 + 30)
    expected.push(
      if said == ["[Bang]"] {
        Sound { start, end, kind: :protected, text: "Bang" }
      } else {
        Sound { start, end, text: said.join(" ") }
      }
    )
  }

  pasted = read_pasted(text.replace("\n", each("\n", "\r\n")))
  expect (pasted.offer?.sounds else pasted.sounds) == expected
  doubted = text.lines().filter(line => line == Said.crowd.text or line == Said.hours.text)
  expect pasted.problems.map(problem => text.lines()[problem.line_number - 1]) == doubted
}

test "a subtitle's words never become another sound, with or without lines of only spaces" (
  lines: List<(Padding, Said?)>,
) {
  var text = "{each("1", "WEBVTT\n")}\n00:00:01.000 --> 00:00:03.000\n"
  for (padding, said) in lines[..min(lines.size, 5)] {
    text.add("{padding.lines}{said?.text else "NOTE TO SELF"}\n")
  }

  pasted = read_pasted(text)
  for sound in pasted.offer?.sounds else pasted.sounds {
    expect (sound.start, sound.end) == (10, 30)
  }
}
