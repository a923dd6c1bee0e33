// Reads pasted dialogue times: SubRip, WebVTT, or a plain list such as "0:04 - 0:07.5 Hello".
//
// A line that's lost here would be talked over, so whatever isn't understood is reported.
import ./film { Sound }
import ./pace { words_in }
import ./timecode { Time }

const arrow = "-->"
const time_characters = ascii_set("0123456789:.,")
const separators = [arrow, "->", "-", "–", "—", "→", "to "]
const comment_words = ["WEBVTT", "NOTE", "STYLE", "REGION"]
const layout_settings = ["align:", "line:", "position:", "region:", "size:", "vertical:"]
const entities = [("&lt;", "<"), ("&gt;", ">"), ("&nbsp;", " "), ("&amp;", "&")]

pub table Mistake | advice: Str {
  no_times        | "needs a start and an end, as in 0:04 - 0:07.5"
  backward        | "has to end after it starts"
}

pub data Problem { line_number: Int, mistake: Mistake }
pub data Pasted { sounds: List<Sound> = [], problems: List<Problem> = [] }

data Timing { start: Time, end: Time, rest: Text }

// What a line of plain words belongs to.
type Within = nothing | subtitle | skipped_block

pub fn read_pasted(text: Str) -> Pasted {
  lines = text.replace("\u{feff}", "").replace("\r\n", "\n").replace("\r", "\n").lines().map(tidy)
  var pasted = Pasted {}, within = Within.nothing
  for position, line in lines {
    is_above_arrow = lines.get(position + 1)?.contains(arrow) else false
    if line.is_empty() {
      within = :nothing
    } else if is_timing(line, within) {
      within = pasted.add(line, position + 1)
    } else if within == :subtitle {
      is_next_number = is_above_arrow and line.parse_digits(10) is not none
      if not is_next_number { pasted.sounds[pasted.sounds.size - 1].text.add(" {line}") }
    } else if comment_words.has(line.cut(' ').0) {
      within = :skipped_block
    } else if within == :nothing and not is_above_arrow {
      pasted.problems.push(Problem { line_number: position + 1, mistake: :no_times })
    }
  }

  Pasted { ..pasted, sounds: pasted.sounds.map(finished) }
}

// Among a subtitle's words, "3 2 1 go!" isn't a pair of times, but "0:03 - 0:05 Go!" is.
fn is_timing(line: Str, within: Within) -> Bool {
  line.contains(arrow)
    or (read_timing(line) is not none and (within == :nothing or split_time(line).0.has(':')))
}

// Returns what the lines after this one belong to.
fn Pasted.add(edit self, line: Str, line_number: Int) -> Within {
  timing = read_timing(line)
  if timing is some(found) and found.start < found.end {
    @sounds.push(Sound { start: found.start, end: found.end, text: found.rest })
    return if line.contains(arrow) { :subtitle } else { :nothing }
  }

  @problems.push(Problem {
    line_number,
    mistake: if timing is none { :no_times } else { :backward },
  })

  if line.contains(arrow) { :skipped_block } else { :nothing }
}

// The times are rounded outward, so that the sound is covered in full.
fn read_timing(line: Str) -> Timing? {
  (start, between) = split_time(line)
  separator = separators.first_where(it => between.starts_with(it)) else ""
  (end, rest) = split_time(between[separator.size..].trim())
  words = words_in(rest).filter(word => not layout_settings.any(it => word.starts_with(it)))
  Timing {
    start: try timecode.read(start, :earlier),
    end: try timecode.read(end, :later),
    rest: words.join(" "),
  }
}

// Splits off the time that begins this text, less any colon or comma that follows it.
fn split_time(text: Str) -> (Text, Text) {
  size = text.bytes.skip(0, time_characters)
  time = text[..size]
  (time.strip_suffix(":") else time.strip_suffix(",") else time, text[size..].trim())
}

// By the custom of subtitles, brackets mark a sound that isn't speech, and a note marks music.
fn finished(sound: Sound) -> Sound {
  var text = tidy(without(without(sound.text, '<', '>'), '{', '}'))
  for (entity, character) in entities { text = text.replace(entity, character) }
  if (inside(text, '[', ']') else inside(text, '(', ')')) is some(noise) {
    return Sound { ..sound, kind: :protected, text: noise }
  }

  Sound { ..sound, kind: if text.starts_with("♪") { :protected } else { :dialogue }, text }
}

fn inside(text: Str, open: u8, close: u8) -> Text? {
  if text.bytes.first() != open or text.find(close) != text.size - 1 { return none }
  text[1..text.size - 1].trim()
}

// Removes styling, such as <i> or {\an8}.
fn without(text: Str, open: u8, close: u8) -> Text {
  var kept = "", rest = text
  while rest.find(open) is some(from) and rest[from..].find(close) is some(length) {
    kept.add(rest[..from])
    rest = rest[from + length + 1..]
  }

  kept + rest
}

fn tidy(text: Str) -> Text { words_in(text).join(" ") }
