// The narrator's timed script.
import fields
import ./cues { Cue }
import ./film { Film, Sound }
import ./pace { words_in }
import ./plan { Plan }
import ./playback { running_length, total_freeze }
import ./timecode { show, show_length }

// A sound that ended longer ago than this is no use as a prompt.
const longest_wait = 20
const prompt_words = 4

pub data Line {
  key number: Int,
  // Where the narrator starts once the freezes have been cut in. The cue's times are the
  // original's.
  running_start: Int,
  cue: Cue,
  words: Text,
  // What the narrator hears just before they start.
  prompt: Text,
}

pub Line is fields.Fields

// An event that the listener won't hear about.
pub data Omission { key id: Int, at: Int, name: Text, lacks: Int? }

pub data Script { lines: List<Line>, omissions: List<Omission> }

pub fn write_script(plan: Plan) -> Script {
  // Each entry of the plan is either a line or an omission, and the lines keep the plan's times.
  claim result.lines.size + result.omissions.size == plan.entries.size
  claim result.lines.map(line => line.cue) == plan.cues()

  var lines = List<Line>(), omissions = List<Omission>(), frozen_so_far = 0
  for entry in plan.entries {
    event = entry.event
    if entry.outcome is :placed(cue) {
      lines.push(Line {
        number: lines.size + 1,
        running_start: cue.start + frozen_so_far,
        cue,
        words: words_in(event.text(cue.wording)).join(" "),
        prompt: prompt_for(plan.film, cue, lines.last()?.cue.end else 0),
      })

      frozen_so_far += cue.freeze
    } else {
      lacks = if entry.outcome is :left_out(shortfall) { some(shortfall.lacks()) } else { none }
      omissions.push(Omission { id: event.id, at: event.at, name: event.name(), lacks })
    }
  }

  Script { lines, omissions }
}

pub fn introduction(plan: Plan) -> Text {
  pace = "Read at {plan.film.pace.words_per_minute} words a minute."
  length = show(running_length(plan))
  if total_freeze(plan) == 0 { return "{pace} The film runs for {length}, with no freezes." }
  "{pace} The film runs for {length}, with {show_length(total_freeze(plan))} frozen. Start times include the freezes, and film times don't."
}

// A prompt says how long to wait, or a narrator who went by it could start a surprise early.
// There's none if they have spoken since the sound.
fn prompt_for(film: Film, cue: Cue, previous_end: Int) -> Text {
  since = max(cue.start - longest_wait, previous_end + 1)
  recent = film.sounds.filter(sound => since <= sound.end <= cue.start)
  sound = recent.max_by(it => it.end) else return ""
  if sound.end == cue.start { return "After {ending_of(sound)}" }
  "{show_length(cue.start - sound.end)} after {ending_of(sound)}"
}

fn ending_of(sound: Sound) -> Text {
  words = words_in(sound.text)
  if sound.kind == :protected or words.is_empty() { return "[{sound.caption()}]" }
  if words.size <= prompt_words { return "“{words.join(" ")}”" }
  "“…{words[words.size - prompt_words..].join(" ")}”"
}

pub fn Line.freeze_note(self) -> Text {
  if @cue.freeze == 0 { return "" }
  "Freeze the picture at film time {show(@cue.end)} for {show_length(@cue.freeze)}"
}

pub fn Omission.reason(self) -> Text {
  if @lacks is some(time) { "lacks {show_length(time)}" } else { "has no words yet" }
}
