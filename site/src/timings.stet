// Finds the times in one line of a paste, and the numbers that could be mistaken for them.
import unicode
import ./pace { words_in }
import ./timecode { Time }

pub const arrow = "-->"
const digits = ascii_set("0123456789")
const time_characters = ascii_set("0123456789:.,")
const separators = [arrow, "->", "-", "–", "—", "→", "to "]
const webvtt_settings = ["align", "line", "position", "region", "size", "vertical"]
const subrip_settings = ["X1", "X2", "Y1", "Y2"]

pub data Timing { start: Time, end: Time, rest: Text }

// Two numbers that stand side by side, and so could be a start and an end.
data Pair { start: Str, end: Str, has_separator: Bool, rest: Str }

// Reads the times that begin a line. They're rounded outward, so that the sound is covered in full.
pub fn read_timing(line: Str) -> Timing? {
  pair = try leading_pair(line)
  if pair.has_slip() { return none }
  Timing {
    start: try timecode.read(pair.start, :earlier),
    end: try timecode.read(pair.end, :later),
    rest: words_in(without_mark(pair.rest)).filter(word => not is_layout(word)).join(" "),
  }
}

// Whether either of the two numbers that begin a line is a time past the limit.
pub fn has_late_time(line: Str) -> Bool {
  leading_pair(line) is some(pair)
    and not pair.has_slip()
    and (timecode.is_too_late(pair.start) or timecode.is_too_late(pair.end))
}

// A slip such as "1 - 2O" would cut the sound short, if the end were read without it.
fn Pair.has_slip(self) -> Bool {
  first_char(@rest) is some(next) and next != ' ' and not unicode.is_punctuation_or_symbol(next)
}

// A setting has its value right after the colon, unlike the end of "the bottom line:".
fn is_layout(word: Str) -> Bool {
  (name, value) = word.cut(':')
  value is some(given)
    and not given.is_empty()
    and (webvtt_settings.has(name) or subrip_settings.has(name))
}

pub fn has_digit(line: Str) -> Bool { line.bytes.find_in(digits) is not none }

pub fn starts_with_clock_time(line: Str) -> Bool { split_number(line).0.has(':') }

// Whether two times such as 0:04 and 0:07 stand together anywhere in this text.
pub fn has_clock_times(text: Str) -> Bool {
  pairs_in(text).any(pair => pair.start.has(':') and pair.end.has(':'))
    or has_clock_times_between_marks(text)
}

// A word processor or a slip can turn an arrow into any other marks.
fn has_clock_times_between_marks(text: Str) -> Bool {
  var rest = text, follows_clock_time = false
  while rest.bytes.find_in(digits) is some(at) {
    between = rest[..at]
    (number, after) = split_number(rest[at..])

    // WebVTT can time each word of a subtitle, with a tag such as <00:01.500>.
    is_clock_time = number.has(':') and not between.ends_with("<")
    if is_clock_time and follows_clock_time and not has_letter(between) { return true }
    if is_clock_time and is_run_together(number) { return true }
    follows_clock_time = is_clock_time
    rest = after
  }

  false
}

// "0:05,0:07" is split off as one number, but has a clock time on each side of its comma.
fn is_run_together(number: Str) -> Bool {
  number.replace(",", ".").split('.').list().count(part => part.has(':')) > 1
}

// Whether two times in this text are written to the thousandth of a second, as a subtitle's are.
pub fn has_subtitle_times(text: Str) -> Bool {
  // Dots between two times would otherwise make one number of them.
  spaced = text.replace("..", " ")
  var rest = spaced[..], found = 0
  while rest.bytes.find_in(digits) is some(at) {
    (number, after) = split_number(rest[at..])
    is_tag = rest[..at].ends_with("<") and after.starts_with(">")
    if has_thousandths(number) and not is_tag { found += 1 }
    rest = after
  }

  found >= 2
}

// Whether a line begins as a subtitle's times do, whatever has become of its arrow. Those have two
// digits before the first colon, unlike a lap of 1:23.456.
pub fn has_broken_arrow(line: Str) -> Bool {
  split_number(line).0.find(':') == 2 and has_subtitle_times(line)
}

// "0:05,000" and "5.000" have, but "5,000" is five thousand.
fn has_thousandths(number: Str) -> Bool {
  spelled = if number.has(':') { number.replace(",", ".") } else { Text(number) }
  spelled.cut('.').1 is some(fraction) and fraction.bytes.skip(0, digits) >= 3
}

fn has_letter(text: Str) -> Bool { text.chars.list().any(unicode.is_letter) }

// "5 - 7 There" and "2) 5 7 There" could be rows of a list, but "3 2 1 go!" and "9 to 5" couldn't.
pub fn could_be_row(line: Str) -> Bool {
  claim if read_timing(line) is some(timing) and timing.start < timing.end { result }

  not split_number(line).0.is_empty() and pairs_in(line).any(pair => pair.is_rising())
}

// Whether a line's first two numbers may not be its times. The first could be a row's number, as in
// "1 0:04 Hello", or a later pair could be times too, as where two rows have run together.
pub fn has_doubtful_times(line: Str) -> Bool {
  first = leading_pair(line) else return false
  is_numbered =
    first.start.parse_digits(10) is not none and first.end.has(':') and not first.has_separator
  is_numbered
    or could_continue_time(first.rest)
    or first.rest.contains(arrow)
    or has_clock_times(first.rest)
    or pairs_in(first.rest).any(pair => pair.is_rising())
    or pairs_in(split_number(line).1).any(pair => pair.likeness() >= first.likeness())
}

// Whether what follows a time could be more of it, as in "0:07;9" or "0:03, 900".
fn could_continue_time(rest: Str) -> Bool {
  mark = first_char(rest) else return false
  mark != ' ' and rest["{mark}".size..].trim_start().bytes.first() is some('0'..='9')
}

fn first_char(text: Str) -> Char? { text.chars.list().first() }

// How much these look like a start and an end.
fn Pair.likeness(self) -> Int {
  are_fine = @start.parse_digits(10) is none and @end.parse_digits(10) is none
  (if are_fine { 2 } else { 0 }) + (if @has_separator { 1 } else { 0 })
}

fn Pair.is_rising(self) -> Bool {
  timecode.read(@start, :earlier) is some(start)
    and timecode.read(@end, :later) is some(end)
    and start < end
}

fn pairs_in(text: Str) -> List<Pair> {
  claim if leading_pair(text) is some(first) { result.first() == first }

  var pairs = List<Pair>(), rest = text
  while rest.bytes.find_in(digits) is some(at) {
    invariant if leading_pair(text) is some(first) {
      if pairs.is_empty() { rest == text } else { pairs[0] == first }
    }

    if leading_pair(rest[at..]) is some(pair) { pairs.push(pair) }
    rest = split_number(rest[at..]).1
  }

  pairs
}

fn leading_pair(text: Str) -> Pair? {
  (start, after_start) = split_number(text)
  between = without_mark(after_start).trim_start()
  separator = separators.first_where(it => between.starts_with(it)) else ""
  (end, rest) = split_number(between[separator.size..].trim_start())
  if start.is_empty() or end.is_empty() { return none }
  Pair { start, end, has_separator: not separator.is_empty(), rest }
}

// Splits off the number or time that begins this text, less any colon or comma that ends it.
fn split_number(text: Str) -> (Str, Str) {
  if text.bytes.first() is not some('0'..='9') { return ("", text) }
  run = text[..text.bytes.skip(0, time_characters)]
  number = run.strip_suffix(":") else run.strip_suffix(",") else run
  (number, text[number.size..])
}

fn without_mark(text: Str) -> Str { text.strip_prefix(":") else text.strip_prefix(",") else text }
