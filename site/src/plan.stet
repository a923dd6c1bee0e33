// The fitted film. This type's claims are the page's rules, and only `fit` can make one.
import ./cues {
  Cue, freeze_allowed, is_allowed, is_candidate, is_on_time, keeps_surprises, time_needed,
}
import ./film { Event, Film, Wording }
import ./merit { Score, cue_score, total_score }
import ./scenes { is_same_scene, stays_in_scene }
import ./search { beats, best_cues, is_arrangement, is_best, take_turns }
import ./shortfall { Shortfall, find_shortfall, is_shortfall_of }
import ./silences { Span, are_silences_of, find_silences, is_quiet }
import ./timecode { tenths_per_minute }

part proofs/plan

pub type Outcome = placed(Cue) | left_out(Shortfall) | unwritten

pub data Entry { event: Event, outcome: Outcome }

pub fn Entry.cue(self) -> Cue? {
  if @outcome is :placed(cue) { cue } else { none }
}

pub type Plan { pub readonly film: Film, pub readonly entries: List<Entry> }
  // Every event has just one entry.
  claim is_permutation(@entries.map(entry => entry.event), @film.events)
  // They're in story order, and each description ends before the next begins.
  claim every later in 0..@entries.size {
    every earlier in 0..later { comes_before(@entries[earlier], @entries[later]) }
  }
  // Events at the same moment are in the order that they were marked.
  claim keeps_ties(@entries.map(entry => entry.event), @film.events, (a, b) => a.at < b.at)
  claim every position, entry in @entries {
    is_right_outcome(
      @film,
      entry.event,
      @entries.map(other => other.cue()),
      position,
      entry.outcome,
    )
  }
  // No arrangement is better.
  claim is_best(@film, @entries.map(entry => entry.event), @entries.map(entry => entry.cue()))

pub spec fn is_right_outcome(
  film: Film,
  event: Event,
  cues: [Cue?],
  position: Int,
  outcome: Outcome,
) -> Bool {
  match outcome {
    :placed(cue) => is_candidate(film, event, cue)
    :left_out(shortfall) => shortfall.lacks() > 0 and any free: Span {
      is_free_time(film, cues, position, free) and is_shortfall_of(film, event, free, shortfall)
    }
    :unwritten => event.word_count(:long) == 0 and event.word_count(:short) == 0
  }
}

// Whether this stretch comes after the cues of all earlier events, and before those of all later.
pub spec fn is_in_turn(cues: [Cue?], position: Int, start: Int, end: Int) -> Bool {
  every other in 0..cues.size {
    if cues[other] is some(cue) {
      (if other < position { cue.end <= start }) and (if other > position { end <= cue.start })
    }
  }
}

// A stretch of the film is within `free` just if it's in turn.
pub spec fn is_free_time(film: Film, cues: [Cue?], position: Int, free: Span) -> Bool {
  opaque
  every start in 0..=film.length {
    every end in 0..=film.length {
      (free.start <= start and end <= free.end) == is_in_turn(cues, position, start, end)
    }
  }
}

spec fn comes_before(first: Entry, second: Entry) -> Bool {
  first.event.at <= second.event.at
    and if first.outcome is :placed(a) and second.outcome is :placed(b) { a.end <= b.start }
}

// What mustn't happen to a listener, said without the help of `is_allowed`.
pub proof fn does_no_harm(plan: Plan, entry: Entry, cue: Cue, moment: Int) {
  require plan.entries.has(entry) and entry.outcome == :placed(cue)

  // The narrator and the soundtrack never share a moment, and no freeze cuts a sound in two.
  claim every sound in plan.film.sounds {
    not (cue.start <= moment < cue.end and sound.start <= moment < sound.end)
      and not (sound.start < cue.end < sound.end)
  }

  // Nor does a freeze come between two sounds that touch, which may be halves of one sentence.
  claim every first in plan.film.sounds {
    every second in plan.film.sounds { not (first.end == cue.end and cue.end == second.start) }
  }

  // No scene change comes between the event and any picture that runs under its description.
  claim if cue.start <= moment < cue.end {
    is_same_scene(plan.film.scene_changes, entry.event.at, moment)
  }

  // And its scene has a picture to hold, on one side or the other of where it may freeze.
  claim is_same_scene(plan.film.scene_changes, entry.event.at, cue.end)
    or is_same_scene(plan.film.scene_changes, entry.event.at, cue.end - 1)

  // Nothing from a surprise onward is heard before that surprise is seen.
  claim if entry.event.is_surprise { cue.start >= entry.event.at }
  claim every surprise in plan.film.events {
    if surprise.is_surprise and cue.start < surprise.at { entry.event.at < surprise.at }
  }

  // Nor is it heard before any sound that has begun by then, such as the bang that goes with it.
  claim every surprise in plan.film.events {
    every sound in plan.film.sounds {
      if surprise.is_surprise and sound.start <= surprise.at <= entry.event.at {
        sound.end <= cue.start
      }
    }
  }

  // A description that has a chosen start never starts at any other time.
  claim if entry.event.start_at is some(start_at) { cue.start == start_at }

  // The narrator has something to say, and time to say it at the chosen pace.
  spec words = entry.event.word_count(cue.wording)
  spec speaking = cue.end - cue.start + cue.freeze - plan.film.pace.breath
  claim words > 0 and speaking * plan.film.pace.words_per_minute >= words * tenths_per_minute

  // The picture is never held without permission, or for longer than the limit.
  claim if cue.freeze != 0 {
    entry.event.may_freeze and 0 < cue.freeze <= plan.film.limits.longest_freeze
  }
}

// Whether an event's description could run from `start` to `end`, with no other being moved.
spec fn could_go(plan: Plan, position: Int, start: Int, end: Int) -> Bool {
  0 <= position < plan.entries.size
    and is_quiet(plan.film, start, end)
    and stays_in_scene(plan.film.scene_changes, plan.entries[position].event.at, start, end)
    and is_on_time(plan.film, plan.entries[position].event, start)
    and keeps_surprises(plan.film, plan.entries[position].event, start)
    and is_in_turn(plan.entries.map(entry => entry.cue()), position, start, end)
}

// A volunteer is never told to cut a description that would fit, or told the wrong amount.
pub proof fn lacks_what_it_says(
  plan: Plan,
  position: Size,
  shortfall: Shortfall,
  wording: Wording,
  start: Int,
  end: Int,
) {
  require position < plan.entries.size and plan.entries[position].outcome == :left_out(shortfall)

  spec event = plan.entries[position].event
  spec freeze = if event.may_freeze { plan.film.limits.longest_freeze } else { 0 }

  // Wherever it could go, either wording would be at least that much too long.
  claim if could_go(plan, position, start, end)
      and time_needed(plan.film, event, wording) is some(needed) {
    needed - (end - start + freeze) >= shortfall.lacks() > 0
  }

  // In the room that's named, it's just that much too long. With no room, it lacks all of its time.
  claim time_needed(plan.film, event, shortfall.wording) is some(needed) and match shortfall.room {
    some(room) => could_go(plan, position, room.start, room.end)
      and shortfall.lacks() == needed - (room.end - room.start + freeze)
    none => not could_go(plan, position, start, end) and shortfall.lacks() == needed
  }
}

// The picture is never held for a description that could do without it, in either wording.
pub proof fn freezes_as_a_last_resort(plan: Plan, position: Size, cue: Cue, unfrozen: Cue) {
  require position < plan.entries.size and plan.entries[position].outcome == :placed(cue)
  require could_go(plan, position, unfrozen.start, unfrozen.end) and unfrozen.freeze == 0
  require time_needed(plan.film, plan.entries[position].event, unfrozen.wording)
    == unfrozen.length()
  claim cue.freeze == 0

  has_no_better_cue(
    plan.film,
    plan.entries.map(entry => entry.event),
    plan.entries.map(entry => entry.cue()),
    position,
    unfrozen,
  )
}

pub fn fit(film: Film) -> Plan {
  claim result.film == film

  story = film.story()
  silences = find_silences(film)
  cues = best_cues(film, silences, story)
  entries = List.filled_by(story.size, position => Entry {
    event: story[position],
    outcome: match cues[position] {
      some(cue) => :placed(cue)
      none => explain(film, silences, story, cues, position)
    },
  })

  prove identical(entries.map(entry => entry.event), story)
  prove identical(entries.map(entry => entry.cue()), cues)
  Plan { film, entries }
}

fn explain(film: Film, silences: [Span], story: [Event], cues: [Cue?], position: Size) -> Outcome {
  proved require are_silences_of(film, silences)
  proved require is_arrangement(film, story, cues) and is_best(film, story, cues)
  proved require position < cues.size and cues[position] is none
  claim result is not :placed(_) and is_right_outcome(film, story[position], cues, position, result)

  free = free_time(film, cues, position)
  shortfall = find_shortfall(film, silences, story[position], free) else return :unwritten
  proof has_too_little_room(film, story, cues, position, free, shortfall)
  :left_out(shortfall)
}

// From the end of the cue before this position to the start of the one after it.
fn free_time(film: Film, cues: [Cue?], position: Size) -> Span {
  proved require position < cues.size and cues[position] is none and take_turns(cues)
  proved require every given in cues {
    if given is some(cue) { cue.start <= cue.end }
  }

  claim is_free_time(film, cues, position, result)

  before = cues[..position].last_where(cue => cue is not none) else none
  after = cues[position..].first_where(cue => cue is not none) else none
  Span { start: before?.end else 0, end: after?.start else film.length }
}

pub fn Plan.entry(self, id: Int) -> Entry? { @entries.first_where(entry => entry.event.id == id) }

pub fn Plan.cues(self) -> List<Cue> { @entries.filter_map(entry => entry.cue()) }
