// Times in a film. All of them are whole tenths of a second, which is as finely as a narrator can
// follow a script, and means that the figures on the page always add up exactly.
import unicode

pub const tenths_per_second = 10
pub const tenths_per_minute = 60 * tenths_per_second
pub const tenths_per_hour = 60 * tenths_per_minute

// The timeline draws a whole film at once, so there has to be a limit. No short film comes near it.
pub const longest_film = 3 * tenths_per_hour

pub type Time = Int where 0 <= it <= longest_film

// What to do with a time that's written more finely than in tenths.
pub type Rounding = earlier | later

// Reads "62.5", "1:02.5" or "00:01:02,500".
pub fn read(text: Str, rounding: Rounding) -> Time? {
  spelled = text.trim().replace(",", ".")
  (clock, fraction) = spelled.cut('.')
  Time.of(
    try read_seconds(clock) * tenths_per_second + try read_tenths(fraction else "0", rounding)
  )
}

// Whether this is written as a time, but is past the limit, by however much.
pub fn is_too_late(text: Str) -> Bool {
  (first_number, rest) = unicode.split_prefix_where(text, character => character.is_digit())
  not first_number.is_empty() and read(text, :later) is none and read("0{rest}", :later) is not none
}

fn read_seconds(clock: Str) -> Int? {
  parts = clock.split(':').list()
  if parts.size > 3 { return none }

  var total = 0
  for position, part in parts {
    number = try part.parse_digits(10)
    if number > (if position == 0 { longest_film } else { 59 }) { return none }
    total = total * 60 + number
  }

  total
}

fn read_tenths(digits: Str, rounding: Rounding) -> Int? {
  if not digits.bytes.all(digit => digit.is_digit()) { return none }
  tenths = try (try digits.bytes.first()).to_digit(10)
  has_more = digits.bytes[1..].any(digit => digit != '0')
  Int(tenths) + (if has_more and rounding == :later { 1 } else { 0 })
}

// A point in a film, as in "1:02.5".
pub fn show(time: Int) -> Text { "{show_whole(time)}.{time % tenths_per_second}" }

// The same without its tenths, as in "1:02".
pub fn show_whole(time: Int) -> Text {
  (hours, minutes, seconds) = split(time)
  if hours == 0 { return "{minutes}:{seconds.zero_pad(2)}" }
  "{hours}:{minutes.zero_pad(2)}:{seconds.zero_pad(2)}"
}

// As WebVTT has it, as in "00:01:02.500".
pub fn show_subtitle(time: Int) -> Text {
  (hours, minutes, seconds) = split(time)
  "{hours.zero_pad(2)}:{minutes.zero_pad(2)}:{seconds.zero_pad(2)}.{time % tenths_per_second}00"
}

// A length of time, as in "2.5 s".
pub fn show_length(length: Int) -> Text {
  "{length / tenths_per_second}.{length % tenths_per_second} s"
}

fn split(time: Int) -> (Int, Int, Int) {
  (time / tenths_per_hour, time / tenths_per_minute % 60, time / tenths_per_second % 60)
}
