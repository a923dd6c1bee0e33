// Reads pasted dialogue times: SubRip, WebVTT, or a plain list such as "0:04 - 0:07.5 Hello".
//
// A line that's lost here would be talked over, so whatever isn't understood is reported.
import ./film { Sound }
import ./spacing { tidy }
import ./timings { Timing, arrow, read_timing }

part proofs/subtitles

const comment_words = ["WEBVTT", "NOTE", "STYLE", "REGION"]
const entities = [("&lt;", "<"), ("&gt;", ">"), ("&nbsp;", " "), ("&amp;", "&")]

pub table Mistake | advice: Str {
  no_times        | "needs a start and an end, as in 0:04 - 0:07.5"
  too_late        | "has a time that's too late. Times stop at three hours, or 3:00:00"
  backward        | "has to end after it starts"
  doubtful        | "may have a row number, or a second pair of times. Write it like 0:04 - 0:07.5 Hello, and spell out spoken numbers"
  unclear         | "could be times or words. Put times first, below a blank line, and spell out spoken numbers"
}

pub data Problem { line_number: Int, mistake: Mistake }
pub data Pasted { sounds: List<Sound> = [], problems: List<Problem> = [], offer: Offer? = none }

// A line under a subtitle's times that could be times or words. Only the volunteer can tell.
pub data Query { key line_number: Int, text: Text }

// The sounds that a paste gives, if the volunteer says that all of these lines are words.
pub data Offer { queries: List<Query>, sounds: List<Sound> }

// What a line of plain words belongs to. Prose can have numbers in it, but in a list, a line that
// has one is taken for a row.
table Within     | is_prose: Bool {
  nothing        | false
  // A row such as "0:01 --> 0:03 Hello", whose words may run on as a subtitle's do.
  arrow_row      | false
  note_in_list   | false
  subtitle       | true
  webvtt_comment | true
}

// What a line is by its look and its place, before any numbers in it are weighed. A name or a
// number stands above a subtitle's times, and only WebVTT has names.
type Form = blank | arrow | name | number | comment | plain

// What a line is taken for. A label is a subtitle's name or number, and padding is a line of only
// spaces that doesn't end its subtitle.
type Role = blank | padding | sound(Timing) | words | query | label | comment | mistake(Mistake)

// The text has its spaces tidied, so a line of only spaces has none.
data Line { text: Text, is_only_spaces: Bool }

// What has been found so far. Each query is a problem too, until the offer is taken.
data Reader {
  is_webvtt: Bool,
  within: Within = :nothing,
  sounds: List<Sound> = [],
  problems: List<Problem> = [],
  queries: List<Query> = [],
}

// Whether a line may be saying when something is heard, whatever the lines around it are.
spec fn may_hold_times(line: Str) -> Bool {
  opaque
  not line.is_empty()
    and (line.contains(arrow)
      or timings.has_clock_times(line)
      or timings.has_broken_arrow(line)
      or (read_timing(line) is some(timing) and timing.start < timing.end))
}

// These are the line's times, and it has no others that it could have meant.
spec fn is_read_from(line: Str, start: Int, end: Int) -> Bool {
  opaque
  read_timing(line) is some(timing)
    and (timing.start, timing.end) == (start, end)
    and not timings.has_doubtful_times(line)
}

spec fn is_plain_row(line: Str) -> Bool {
  opaque
  line.is_empty()
    or (read_timing(line) is some(timing)
      and timing.start < timing.end
      and not timings.has_doubtful_times(line)
      and not line.contains(arrow))
}

spec fn lines_of(text: Str) -> [Text] { split_lines(text).map(tidy) }

// There's a sound for each line that may hold times, in order, and there are no others.
spec fn has_times_of(lines: [Text], sounds: [Sound]) -> Bool {
  rows = lines.filter(line => may_hold_times(line))
  sounds.size == rows.size
    and every position, sound in sounds { is_read_from(rows[position], sound.start, sound.end) }
}

// The lines that the volunteer isn't asked about.
spec fn unqueried(lines: [Text], queries: [Query]) -> [Text] {
  opaque
  range_list(0, lines.size)
    .filter(position => not queries.any(query => query.line_number == position + 1))
    .map(position => lines[position])
}

// Each problem's line is shown in full, and none of them is a subtitle's own times.
spec fn are_queries_for(lines: [Text], problems: [Problem], queries: [Query]) -> Bool {
  queries.size == problems.size and every position, query in queries {
    problems[position] == Problem { line_number: query.line_number, mistake: :unclear }
      and 1 <= query.line_number <= lines.size
      and lines[query.line_number - 1] == query.text
      and not timings.has_subtitle_times(query.text)
  }
}

pub fn read_pasted(text: Str) -> Pasted {
  // It's all or nothing. No line's times are lost, and no sound's times are made up.
  claim result.problems.is_empty() or result.sounds.is_empty()
  claim if result.problems.is_empty() { has_times_of(lines_of(text), result.sounds) }

  // So is an offer, apart from the lines that it shows.
  claim if result.offer is some(offer) {
    not result.problems.is_empty()
      and are_queries_for(lines_of(text), result.problems, offer.queries)
      and has_times_of(unqueried(lines_of(text), offer.queries), offer.sounds)
  }

  // A list of good rows is never refused.
  claim if every line in lines_of(text) { is_plain_row(line) } { result.problems.is_empty() }

  lines = split_lines(text).map(line_of)
  spec texts = lines_of(text)
  var reader = Reader { is_webvtt: has_webvtt_header(lines) }
  for position, line in lines {
    invariant reader.queries.size <= reader.problems.size
      and every query in reader.queries { query.line_number <= position }
    invariant if reader.problems.is_empty() { has_times_of(texts[..position], reader.sounds) }
    invariant if reader.has_only_queries() {
      are_queries_for(texts, reader.problems, reader.queries)
        and has_times_of(unqueried(texts[..position], reader.queries), reader.sounds)
    }

    invariant if every row in texts { is_plain_row(row) } {
      reader.problems.is_empty() and reader.within == :nothing
    }

    prove line.text == texts[position]
    proof leaves_out_a_query(texts, position, reader.queries)
    role = reader.role_of(line, lines[position + 1..])
    reader.record(position + 1, line.text, role)
  }

  Reader { problems, queries, .. } = reader
  if not reader.has_only_queries() { return Pasted { problems } }
  sounds = reader.sounds.map(finished)
  if queries.is_empty() { return Pasted { sounds } }
  Pasted { problems, offer: Offer { queries, sounds } }
}

fn split_lines(text: Str) -> List<Text> {
  text.replace("\u{feff}", "").replace("\r\n", "\n").replace("\r", "\n").lines().map(it => Text(it))
}

fn line_of(written: Str) -> Line {
  text = tidy(written)
  Line { is_only_spaces: text.is_empty() and not written.is_empty(), text }
}

fn has_webvtt_header(lines: [Line]) -> Bool {
  lines.first_where(line => not line.text.is_empty())?.text.starts_with("WEBVTT") else false
}

fn Reader.record(edit self, line_number: Int, line: Str, role: Role) {
  match role {
    :sound(timing) =>
      @sounds.push(Sound { start: timing.start, end: timing.end, text: timing.rest })
    :words => @add_words(line)
    :query => {
      @problems.push(Problem { line_number, mistake: :unclear })
      @queries.push(Query { line_number, text: line })
      @add_words(line)
    }
    :mistake(mistake) => @problems.push(Problem { line_number, mistake })
    :blank | :padding | :label | :comment => {}
  }

  @within = @within.after(line, role, @is_webvtt)
}

// After a problem that isn't a query, there may be no sound for the words to go with.
fn Reader.add_words(edit self, line: Str) {
  if @has_only_queries() { @sounds[@sounds.size - 1].text.add(" {line}") }
}

// Whether every problem is a query, so that the paste can still be taken.
fn Reader.has_only_queries(self) -> Bool { @problems.size == @queries.size }

fn Reader.role_of(self, line: Line, below: [Line]) -> Role {
  claim if may_hold_times(line.text) { result is :sound(_) | :query | :mistake(_) }
  claim if result is :sound(timing) {
    may_hold_times(line.text) and is_read_from(line.text, timing.start, timing.end)
  }

  claim if result == :query { not timings.has_subtitle_times(line.text) }
  claim if is_plain_row(line.text) and @within == :nothing and not is_arrow_next(below) {
    result is :sound(_) | :blank and not line.text.contains(arrow)
  }

  match form_of(line.text, below, @within, @is_webvtt) {
    :blank => if line.is_only_spaces and @does_subtitle_go_on(below) { :padding } else { :blank }
    :arrow => role_of_row(line.text)
    form => role_without_arrow(line.text, form, @within)
  }
}

fn form_of(line: Str, below: [Line], within: Within, is_webvtt: Bool) -> Form {
  if line.is_empty() { return :blank }
  if line.contains(arrow) { return :arrow }
  if is_arrow_next(below) {
    if is_webvtt and within == :nothing { return :name }
    if line.parse_digits(10) is not none { return :number }
  }

  if within != :subtitle and comment_words.has(line.cut(' ').0) { :comment } else { :plain }
}

fn is_arrow_next(below: [Line]) -> Bool { below.first()?.text.contains(arrow) else false }

// A subtitle goes on past a line of only spaces, unless the next line would begin something else.
fn Reader.does_subtitle_go_on(self, below: [Line]) -> Bool {
  if @within != :subtitle { return false }
  next = below.first() else return true
  match form_of(next.text, below[1..], :nothing, @is_webvtt) {
    :arrow | :name | :number => false
    // A subtitle can say "NOTE TO SELF", and the words after that mustn't be taken for a row.
    :comment => (@sounds.last()?.text.is_empty() else true) or has_row_before_break(below)
    :blank | :plain => true
  }
}

// Whether any of these lines begins with times, before an empty line or the next arrow.
fn has_row_before_break(lines: [Line]) -> Bool {
  for line in lines {
    if line.is_only_spaces { continue }
    if line.text.is_empty() or line.text.contains(arrow) { break }
    if read_timing(line.text) is not none { return true }
  }

  false
}

fn role_without_arrow(line: Str, form: Form, within: Within) -> Role {
  // In prose or as a name, "9:00 to 17:00" could be a row or just words.
  if read_timing(line) is not none {
    if not (within.is_prose or form == :name) { return role_of_row(line) }
    if form == :name or timings.starts_with_clock_time(line) {
      return role_if_unclear(line, within)
    }
  }

  runs_on = within.is_prose or (within != :nothing and not timings.has_digit(line))
  if form == :plain and not runs_on { return :mistake(why_unread(line)) }

  // A name that a program made up, such as "5a3f0c12-1034", has no spaces.
  is_code = form == :name and not line.has(' ')
  if timings.has_clock_times(line)
      or timings.has_broken_arrow(line)
      or (timings.could_be_row(line) and not is_code) {
    return role_if_unclear(line, within)
  }

  if form is :name | :number { return :label }
  if form == :comment or within is :note_in_list | :webvtt_comment { :comment } else { :words }
}

// Only a subtitle's words are queried, and never a line that may be a subtitle with a broken arrow.
fn role_if_unclear(line: Str, within: Within) -> Role {
  if within == :subtitle and not timings.has_subtitle_times(line) { return :query }
  :mistake(:unclear)
}

fn role_of_row(line: Str) -> Role {
  timing = read_timing(line) else return :mistake(why_unread(line))
  if timings.has_doubtful_times(line) { return :mistake(:doubtful) }
  if timing.start < timing.end { :sound(timing) } else { :mistake(:backward) }
}

fn why_unread(line: Str) -> Mistake {
  if timings.has_late_time(line) { :too_late } else { :no_times }
}

// What the lines after this one belong to.
fn Within.after(self, line: Str, role: Role, is_webvtt: Bool) -> Within {
  match role {
    :sound(timing) if line.contains(arrow) => if timing.rest.is_empty() {
      :subtitle
    } else {
      :arrow_row
    }
    // The words under a subtitle's broken times aren't further mistakes.
    :mistake(_) if line.contains(arrow) => :subtitle
    :comment => if is_webvtt { :webvtt_comment } else { :note_in_list }
    :padding | :words | :query | :mistake(:unclear) => self
    :blank | :label | :sound(_) | :mistake(_) => :nothing
  }
}

// By the custom of subtitles, brackets mark a sound that isn't speech, and a note marks music.
fn finished(sound: Sound) -> Sound {
  claim result.start == sound.start and result.end == sound.end

  var text = tidy(without(without(sound.text, '<', '>'), '{', '}'))
  for (entity, character) in entities { text = text.replace(entity, character) }
  if (inside(text, '[', ']') else inside(text, '(', ')')) is some(noise) {
    return Sound { ..sound, kind: :protected, text: noise }
  }

  Sound { ..sound, kind: if text.starts_with("♪") { :protected } else { :dialogue }, text }
}

fn inside(text: Str, open: u8, close: u8) -> Text? {
  if text.bytes.first() != open or text.find(close) != text.size - 1 { return none }
  text[1..text.size - 1].trim()
}

// Removes styling, such as <i> or {\an8}. A sign that has a space after it, as in "x < 3", is said.
fn without(text: Str, open: u8, close: u8) -> Text {
  var kept = "", rest = text
  while rest.find(open) is some(from) and rest[from..].find(close) is some(length) {
    tag = rest[from..from + length + 1]
    is_styling = tag[1] != ' ' and tag.find_last(open) == 0
    kept.add(rest[..if is_styling { from } else { from + 1 }])
    rest = rest[if is_styling { from + tag.size } else { from + 1 }..]
  }

  kept + rest
}
