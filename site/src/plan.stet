// The fitted film. This type's claims are the page's rules, and only `fit` can make one.
import ./cues { Cue, is_allowed }
import ./film { Event, Film }
import ./search { best_cues }
import ./shortfall { Shortfall, find_shortfall }
import ./silences { Span, are_silences_of, find_silences }
import ./timecode { tenths_per_minute }

pub type Outcome = placed(Cue) | left_out(Shortfall) | unwritten

pub data Entry { event: Event, outcome: Outcome }

pub type Plan { pub readonly film: Film, pub readonly entries: List<Entry> }
  // Every event has just one entry.
  claim is_permutation(@entries.map(entry => entry.event), @film.events)
  // They're in story order, and each description ends before the next begins.
  claim every later in 0..@entries.size {
    every earlier in 0..later { comes_before(@entries[earlier], @entries[later]) }
  }
  claim every entry in @entries {
    match entry.outcome {
      :placed(cue) => is_allowed(@film, entry.event, cue)
      :left_out(shortfall) => shortfall.lacks() > 0
      :unwritten => entry.event.word_count(:long) == 0 and entry.event.word_count(:short) == 0
    }
  }

spec fn comes_before(first: Entry, second: Entry) -> Bool {
  first.event.at <= second.event.at
    and if first.outcome is :placed(a) and second.outcome is :placed(b) { a.end <= b.start }
}

// What mustn't happen to a listener, said without the help of `is_allowed`.
pub proof fn does_no_harm(plan: Plan, entry: Entry, cue: Cue, moment: Int) {
  require plan.entries.has(entry) and entry.outcome == :placed(cue)

  // The narrator and the soundtrack never share a moment, and no freeze cuts a sound in two.
  claim every sound in plan.film.sounds {
    not (cue.start <= moment < cue.end and sound.start <= moment < sound.end)
      and not (sound.start < cue.end < sound.end)
  }

  // Nothing from a surprise onward is heard before that surprise is seen.
  claim if entry.event.is_surprise { cue.start >= entry.event.at }
  claim every surprise in plan.film.events {
    if surprise.is_surprise and cue.start < surprise.at { entry.event.at < surprise.at }
  }

  // The narrator has something to say, and time to say it at the chosen pace.
  spec words = entry.event.word_count(cue.wording)
  spec speaking = cue.end - cue.start + cue.freeze - plan.film.pace.breath
  claim words > 0 and speaking * plan.film.pace.words_per_minute >= words * tenths_per_minute

  // The picture is never held without permission, or for longer than the limit.
  claim if cue.freeze != 0 {
    entry.event.may_freeze and 0 < cue.freeze <= plan.film.limits.longest_freeze
  }
}

pub fn fit(film: Film) -> Plan {
  claim result.film == film

  story = film.story()
  silences = find_silences(film)
  cues = best_cues(film, silences, story)
  entries = List.filled_by(story.size, position => Entry {
    event: story[position],
    outcome: match cues[position] {
      some(cue) => :placed(cue)
      none => explain(film, silences, story[position], free_time(film, cues, position))
    },
  })

  Plan { film, entries }
}

fn explain(film: Film, silences: [Span], event: Event, free: Span) -> Outcome {
  proved require are_silences_of(film, silences)

  shortfall = find_shortfall(film, silences, event, free) else return :unwritten
  if shortfall.lacks() <= 0 { panic("the search left out a description that fits") }
  :left_out(shortfall)
}

// From the end of the cue before this position to the start of the one after it.
fn free_time(film: Film, cues: [Cue?], position: Size) -> Span {
  before = cues[..position].filter_map(cue => cue)
  after = cues[position..].filter_map(cue => cue)
  Span { start: before.last()?.end else 0, end: after.first()?.start else film.length }
}

pub fn Plan.entry(self, id: Int) -> Entry? { @entries.first_where(entry => entry.event.id == id) }

pub fn Plan.cues(self) -> List<Cue> {
  @entries.filter_map(entry => if entry.outcome is :placed(cue) { some(cue) } else { none })
}
