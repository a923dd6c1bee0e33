// Reads pasted dialogue times: SubRip, WebVTT, or a plain list such as "0:04 - 0:07.5 Hello".
//
// A line that's lost here would be talked over, so whatever isn't understood is reported.
import ./film { Sound }
import ./pace { words_in }
import ./timings { Timing, arrow, read_timing }

part proofs/subtitles

const comment_words = ["WEBVTT", "NOTE", "STYLE", "REGION"]
const entities = [("&lt;", "<"), ("&gt;", ">"), ("&nbsp;", " "), ("&amp;", "&")]

pub table Mistake | advice: Str {
  no_times        | "needs a start and an end, as in 0:04 - 0:07.5"
  too_late        | "has a time that's too late. Times stop at three hours, or 3:00:00"
  backward        | "has to end after it starts"
  doubtful        | "may have a row number, or a second pair of times. Write it like 0:04 - 0:07.5 Hello, and spell out spoken numbers"
  unclear         | "could be times or words. Put times first, below a blank line, and spell out spoken numbers"
}

pub data Problem { line_number: Int, mistake: Mistake }
pub data Pasted { sounds: List<Sound> = [], problems: List<Problem> = [], offer: Offer? = none }

// A line under a subtitle's times that could be times or words. Only the volunteer can tell.
pub data Query { key line_number: Int, text: Text }

// The sounds that a paste gives, if the volunteer says that all of these lines are words.
pub data Offer { queries: List<Query>, sounds: List<Sound> }

// What a line of plain words belongs to. Prose can have numbers in it, but in a list, a line that
// has one is taken for a row.
table Within     | is_prose: Bool {
  nothing        | false
  // A row such as "0:01 --> 0:03 Hello", whose words may run on as a subtitle's do.
  arrow_row      | false
  note_in_list   | false
  subtitle       | true
  webvtt_comment | true
}

// A label is a subtitle's number or name.
type Role = blank | sound(Timing) | words | label | comment | mistake(Mistake)

// Whether a line may be saying when something is heard, whatever the lines around it are.
spec fn may_hold_times(line: Str) -> Bool {
  opaque
  not line.is_empty()
    and (line.contains(arrow)
      or timings.has_clock_times(line)
      or timings.has_broken_arrow(line)
      or (read_timing(line) is some(timing) and timing.start < timing.end))
}

// These are the line's times, and it has no others that it could have meant.
spec fn is_read_from(line: Str, start: Int, end: Int) -> Bool {
  opaque
  read_timing(line) is some(timing)
    and (timing.start, timing.end) == (start, end)
    and not timings.has_doubtful_times(line)
}

spec fn is_plain_row(line: Str) -> Bool {
  opaque
  line.is_empty()
    or (read_timing(line) is some(timing)
      and timing.start < timing.end
      and not timings.has_doubtful_times(line)
      and not line.contains(arrow))
}

// There's a sound for each line that may hold times, in order, and there are no others.
spec fn has_times_of(lines: [Text], sounds: [Sound]) -> Bool {
  rows = lines.filter(line => may_hold_times(line))
  sounds.size == rows.size
    and every position, sound in sounds { is_read_from(rows[position], sound.start, sound.end) }
}

// The lines that the volunteer isn't asked about.
spec fn unqueried(lines: [Text], queries: [Query]) -> [Text] {
  opaque
  range_list(0, lines.size)
    .filter(position => not queries.any(query => query.line_number == position + 1))
    .map(position => lines[position])
}

// Each problem's line is shown in full, and none of them is a subtitle's own times.
spec fn are_queries_for(lines: [Text], problems: [Problem], queries: [Query]) -> Bool {
  queries.size == problems.size and every position, query in queries {
    problems[position] == Problem { line_number: query.line_number, mistake: :unclear }
      and 1 <= query.line_number <= lines.size
      and lines[query.line_number - 1] == query.text
      and not timings.has_subtitle_times(query.text)
  }
}

pub fn read_pasted(text: Str) -> Pasted {
  // It's all or nothing. No line's times are lost, and no sound's times are made up.
  claim result.problems.is_empty() or result.sounds.is_empty()
  claim if result.problems.is_empty() { has_times_of(lines_of(text), result.sounds) }

  // So is an offer, apart from the lines that it shows.
  claim if result.offer is some(offer) {
    not result.problems.is_empty()
      and are_queries_for(lines_of(text), result.problems, offer.queries)
      and has_times_of(unqueried(lines_of(text), offer.queries), offer.sounds)
  }

  // A list of good rows is never refused.
  claim if every line in lines_of(text) { is_plain_row(line) } { result.problems.is_empty() }

  written = split_lines(text)
  lines = written.map(tidy)
  is_webvtt = lines.first_where(line => not line.is_empty())?.starts_with("WEBVTT") else false
  var sounds = List<Sound>(), problems = List<Problem>(), within = Within.nothing
  var queries = List<Query>()
  for position, line in lines {
    invariant queries.size <= problems.size
      and every query in queries { query.line_number <= position }
    invariant if problems.is_empty() { has_times_of(lines[..position], sounds) }
    invariant if problems.size == queries.size {
      are_queries_for(lines, problems, queries)
        and has_times_of(unqueried(lines[..position], queries), sounds)
    }

    invariant if every row in lines { is_plain_row(row) } {
      problems.is_empty() and within == :nothing
    }

    is_above_arrow = lines.get(position + 1)?.contains(arrow) else false
    role = role_of(line, within, is_above_arrow, is_webvtt)
    match role {
      :sound(timing) =>
        sounds.push(Sound { start: timing.start, end: timing.end, text: timing.rest })
      :mistake(mistake) => problems.push(Problem { line_number: position + 1, mistake })
      :blank | :words | :label | :comment => {}
    }

    proof leaves_out_a_query(lines, position, queries)
    is_query =
      role is :mistake(:unclear) and within == :subtitle and not timings.has_subtitle_times(line)
    if is_query {
      queries.push(Query { line_number: position + 1, text: line })
    }

    // After any other problem, there may be no sound for the words to go with.
    if (role is :words or is_query) and problems.size == queries.size {
      sounds[sounds.size - 1].text.add(" {line}")
    }

    is_padding = within == :subtitle
      and is_only_spaces(written[position])
      and not begins_anew(written[position + 1..], sounds.last()?.text else "", is_webvtt)
    if not is_padding { within = within.after(line, role, is_webvtt) }
  }

  if problems.is_empty() { return Pasted { sounds: sounds.map(finished) } }
  if problems.size != queries.size { return Pasted { problems } }
  Pasted { problems, offer: Offer { queries, sounds: sounds.map(finished) } }
}

spec fn lines_of(text: Str) -> [Text] { split_lines(text).map(tidy) }

fn split_lines(text: Str) -> List<Text> {
  text.replace("\u{feff}", "").replace("\r\n", "\n").replace("\r", "\n").lines().map(it => Text(it))
}

fn is_only_spaces(line: Str) -> Bool { not line.is_empty() and words_in(line).is_empty() }

// A line of only spaces may be within a subtitle, or part it from what follows. This says whether
// the lines below one begin another subtitle or a comment, given what the subtitle has said so far.
fn begins_anew(below: [Text], said: Str, is_webvtt: Bool) -> Bool {
  first = tidy(below.first() else "")
  if first.is_empty() { return false }
  if first.contains(arrow) { return true }
  if below.get(1) is some(second) and second.contains(arrow) {
    if is_webvtt or first.parse_digits(10) is not none { return true }
  }

  // A subtitle can say "NOTE TO SELF". The words after that mustn't be left to be taken for a row.
  if said.is_empty() or not has_comment_word(first) { return false }
  end = below.find_where(line => line.is_empty() or line.contains(arrow)) else below.size
  below[..end].all(line => read_timing(tidy(line)) is none)
}

fn has_comment_word(line: Str) -> Bool { comment_words.has(line.cut(' ').0) }

fn role_of(line: Str, within: Within, is_above_arrow: Bool, is_webvtt: Bool) -> Role {
  claim if may_hold_times(line) { result is :sound(_) | :mistake(_) }
  claim if result is :sound(timing) {
    may_hold_times(line) and is_read_from(line, timing.start, timing.end)
  }

  claim if is_plain_row(line) and within == :nothing and not is_above_arrow {
    result is :sound(_) | :blank and not line.contains(arrow)
  }

  if line.is_empty() { return :blank }

  if line.contains(arrow) { return role_of_row(line) }

  // In prose or as a name, "9:00 to 17:00" could be a row or just words.
  is_name = is_above_arrow and is_webvtt and within == :nothing
  if read_timing(line) is not none {
    if not (within.is_prose or is_name) { return role_of_row(line) }
    if is_name or timings.starts_with_clock_time(line) { return :mistake(:unclear) }
  }

  is_label = is_name or (is_above_arrow and line.parse_digits(10) is not none)
  is_heading = within != :subtitle and has_comment_word(line)
  runs_on = within.is_prose or (within != :nothing and not timings.has_digit(line))
  if not (is_label or is_heading or runs_on) { return :mistake(why_unread(line)) }

  // A name that a program made up, such as "5a3f0c12-1034", has no spaces.
  is_code = is_name and not line.has(' ')
  if timings.has_clock_times(line)
      or timings.has_broken_arrow(line)
      or (timings.could_be_row(line) and not is_code) {
    return :mistake(:unclear)
  }

  if is_label { return :label }
  if is_heading or within is :note_in_list | :webvtt_comment { :comment } else { :words }
}

fn role_of_row(line: Str) -> Role {
  timing = read_timing(line) else return :mistake(why_unread(line))
  if timings.has_doubtful_times(line) { return :mistake(:doubtful) }
  if timing.start < timing.end { :sound(timing) } else { :mistake(:backward) }
}

fn why_unread(line: Str) -> Mistake {
  if timings.has_late_time(line) { :too_late } else { :no_times }
}

// What the lines after this one belong to.
fn Within.after(self, line: Str, role: Role, is_webvtt: Bool) -> Within {
  match role {
    :sound(timing) if line.contains(arrow) => if timing.rest.is_empty() {
      :subtitle
    } else {
      :arrow_row
    }
    // The words under a subtitle's broken times aren't further mistakes.
    :mistake(_) if line.contains(arrow) => :subtitle
    :comment => if is_webvtt { :webvtt_comment } else { :note_in_list }
    :words | :mistake(:unclear) => self
    :blank | :label | :sound(_) | :mistake(_) => :nothing
  }
}

// By the custom of subtitles, brackets mark a sound that isn't speech, and a note marks music.
fn finished(sound: Sound) -> Sound {
  claim result.start == sound.start and result.end == sound.end

  var text = tidy(without(without(sound.text, '<', '>'), '{', '}'))
  for (entity, character) in entities { text = text.replace(entity, character) }
  if (inside(text, '[', ']') else inside(text, '(', ')')) is some(noise) {
    return Sound { ..sound, kind: :protected, text: noise }
  }

  Sound { ..sound, kind: if text.starts_with("♪") { :protected } else { :dialogue }, text }
}

fn inside(text: Str, open: u8, close: u8) -> Text? {
  if text.bytes.first() != open or text.find(close) != text.size - 1 { return none }
  text[1..text.size - 1].trim()
}

// Removes styling, such as <i> or {\an8}. A sign that has a space after it, as in "x < 3", is said.
fn without(text: Str, open: u8, close: u8) -> Text {
  var kept = "", rest = text
  while rest.find(open) is some(from) and rest[from..].find(close) is some(length) {
    tag = rest[from..from + length + 1]
    is_styling = tag[1] != ' ' and tag.find_last(open) == 0
    kept.add(rest[..if is_styling { from } else { from + 1 }])
    rest = rest[if is_styling { from + tag.size } else { from + 1 }..]
  }

  kept + rest
}

fn tidy(text: Str) -> Text { words_in(text).join(" ") }
