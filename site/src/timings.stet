// Finds the times in one line of a paste, and the numbers that could be mistaken for them.
import unicode
import ./spacing { words_in }
import ./timecode { Time }

pub const arrow = "-->"
const digits = ascii_set("0123456789")
const time_characters = ascii_set("0123456789:.,")
const separators = [arrow, "->", "-", "–", "—", "→", "to "]
const webvtt_settings = ["align", "line", "position", "region", "size", "vertical"]
const subrip_settings = ["X1", "X2", "Y1", "Y2"]

pub data Timing { start: Time, end: Time, rest: Text }

// A number or a time in a line. `before` goes back as far as the last number, and `after` runs to
// the line's end.
data Number { before: Str, text: Str, after: Str }

// Two numbers that stand side by side, and so could be a start and an end.
data Pair { start: Str, end: Str, has_separator: Bool, rest: Str }

// Reads the times that begin a line. They're rounded outward, so that the sound is covered in full.
pub fn read_timing(line: Str) -> Timing? {
  pair = try leading_pair(line)
  if pair.has_slip() { return none }
  Timing {
    start: try timecode.read(pair.start, :earlier),
    end: try timecode.read(pair.end, :later),
    rest: words_in(without_mark(pair.rest)).filter(word => not is_layout(word)).join(" "),
  }
}

// Whether either of the two numbers that begin a line is a time past the limit.
pub fn has_late_time(line: Str) -> Bool {
  leading_pair(line) is some(pair)
    and not pair.has_slip()
    and (timecode.is_too_late(pair.start) or timecode.is_too_late(pair.end))
}

// A slip such as "1 - 2O" would cut the sound short, if the end were read without it.
fn Pair.has_slip(self) -> Bool {
  first_char(@rest) is some(next) and next != ' ' and not unicode.is_punctuation_or_symbol(next)
}

// A setting has its value right after the colon, unlike the end of "the bottom line:".
fn is_layout(word: Str) -> Bool {
  (name, value) = word.cut(':')
  value is some(given)
    and not given.is_empty()
    and (webvtt_settings.has(name) or subrip_settings.has(name))
}

pub fn has_digit(line: Str) -> Bool { line.bytes.find_in(digits) is not none }

pub fn starts_with_clock_time(line: Str) -> Bool { split_number(line).0.has(':') }

// Whether two times such as 0:04 and 0:07 stand together anywhere in this text.
pub fn has_clock_times(text: Str) -> Bool {
  numbers = numbers_in(text)
  numbers.any(number => number.pair() is some(pair) and pair.start.has(':') and pair.end.has(':'))
    or has_clock_times_between_marks(numbers)
}

// A word processor or a slip can turn an arrow into any other marks.
fn has_clock_times_between_marks(numbers: [Number]) -> Bool {
  var follows_clock_time = false
  for number in numbers {
    is_clock_time = number.text.has(':') and not number.could_be_word_tag()
    if is_clock_time and follows_clock_time and not has_letter(number.before) { return true }
    if is_clock_time and is_run_together(number.text) { return true }
    follows_clock_time = is_clock_time
  }

  false
}

// "0:05,0:07" is split off as one number, but has a clock time on each side of its comma.
fn is_run_together(number: Str) -> Bool {
  number.replace(",", ".").split('.').list().count(part => part.has(':')) > 1
}

// Whether two times in this text are written to the thousandth of a second, as a subtitle's are.
pub fn has_subtitle_times(text: Str) -> Bool {
  // Dots between two times would otherwise make one number of them.
  spaced = text.replace("..", " ")
  numbers_in(spaced).count(number => has_thousandths(number.text) and not number.is_word_tag()) >= 2
}

// WebVTT can time each word of a subtitle, with a tag such as <00:01.500>, which isn't a start or
// an end. Among clock times, which speech has too, the opening bracket is enough to pass one over.
fn Number.could_be_word_tag(self) -> Bool { @before.ends_with("<") }

// Among a subtitle's times it takes both brackets, or a subtitle whose arrow has become "<" would
// be lost.
fn Number.is_word_tag(self) -> Bool { @could_be_word_tag() and @after.starts_with(">") }

// Whether a line begins as a subtitle's times do, whatever has become of its arrow. Those have two
// digits before the first colon, unlike a lap of 1:23.456.
pub fn has_broken_arrow(line: Str) -> Bool {
  split_number(line).0.find(':') == 2 and has_subtitle_times(line)
}

// "0:05,000" and "5.000" have, but "5,000" is five thousand.
fn has_thousandths(number: Str) -> Bool {
  spelled = if number.has(':') { number.replace(",", ".") } else { Text(number) }
  spelled.cut('.').1 is some(fraction) and fraction.bytes.skip(0, digits) >= 3
}

fn has_letter(text: Str) -> Bool { text.chars.list().any(unicode.is_letter) }

// "5 - 7 There" and "2) 5 7 There" could be rows of a list, but "3 2 1 go!" and "9 to 5" couldn't.
pub fn could_be_row(line: Str) -> Bool {
  claim if read_timing(line) is some(timing) and timing.start < timing.end { result }

  not split_number(line).0.is_empty() and pairs_in(line).any(pair => pair.is_rising())
}

// Whether a line's first two numbers may not be its times. The first could be a row's number, as in
// "1 0:04 Hello", or a later pair could be times too, as where two rows have run together.
pub fn has_doubtful_times(line: Str) -> Bool {
  first = leading_pair(line) else return false
  is_numbered =
    first.start.parse_digits(10) is not none and first.end.has(':') and not first.has_separator
  is_numbered
    or could_continue_time(first.rest)
    or first.rest.contains(arrow)
    or has_clock_times(first.rest)
    or pairs_in(first.rest).any(pair => pair.is_rising())
    or pairs_in(split_number(line).1).any(pair => pair.likeness() >= first.likeness())
}

// Whether what follows a time could be more of it, as in "0:07;9" or "0:03, 900".
fn could_continue_time(rest: Str) -> Bool {
  mark = first_char(rest) else return false
  mark != ' ' and rest["{mark}".size..].trim_start().bytes.first() is some('0'..='9')
}

fn first_char(text: Str) -> Char? { text.chars.list().first() }

// How much these look like a start and an end.
fn Pair.likeness(self) -> Int {
  are_fine = @start.parse_digits(10) is none and @end.parse_digits(10) is none
  (if are_fine { 2 } else { 0 }) + (if @has_separator { 1 } else { 0 })
}

fn Pair.is_rising(self) -> Bool {
  timecode.read(@start, :earlier) is some(start)
    and timecode.read(@end, :later) is some(end)
    and start < end
}

fn numbers_in(text: Str) -> List<Number> {
  claim if leading_pair(text) is some(first) { result.size > 0 and result[0].pair() == first }

  var numbers = List<Number>(), rest = text
  while rest.bytes.find_in(digits) is some(at) {
    invariant if leading_pair(text) is some(first) {
      if numbers.is_empty() { rest == text } else { numbers[0].pair() == first }
    }

    (number, after) = split_number(rest[at..])
    numbers.push(Number { before: rest[..at], text: number, after })
    rest = after
  }

  numbers
}

fn pairs_in(text: Str) -> List<Pair> {
  claim if leading_pair(text) is some(first) { result.first() == first }

  numbers_in(text).filter_map(number => number.pair())
}

fn leading_pair(text: Str) -> Pair? {
  (number, after) = split_number(text)
  if number.is_empty() { return none }
  Number { before: "", text: number, after }.pair()
}

// The pair that begins with this number, if the next stands beside it.
fn Number.pair(self) -> Pair? {
  between = without_mark(@after).trim_start()
  separator = separators.first_where(it => between.starts_with(it)) else ""
  (end, rest) = split_number(between[separator.size..].trim_start())
  if end.is_empty() { return none }
  Pair { start: @text, end, has_separator: not separator.is_empty(), rest }
}

// Splits off the number or time that begins this text, less any colon or comma that ends it.
fn split_number(text: Str) -> (Str, Str) {
  if text.bytes.first() is not some('0'..='9') { return ("", text) }
  run = text[..text.bytes.skip(0, time_characters)]
  number = run.strip_suffix(":") else run.strip_suffix(",") else run
  (number, text[number.size..])
}

fn without_mark(text: Str) -> Str { text.strip_prefix(":") else text.strip_prefix(",") else text }
