// Finds the arrangement with the greatest merit, by dynamic programming.
//
// It takes the events in story order. All that matters to the later ones is when the narrator is
// next free, so after each event it keeps only the best draft for each such time.
import ./cues { Cue, is_candidate, is_on_time, keeps_surprises, possible_cues, usual_reach }
import ./film { Event, Film }
import ./merit { Merit, Score, cue_score, total_score }
import ./silences { Span, are_silences_of }
import ./timecode { Time }

part proofs/search

// An arrangement of the events so far. It holds the latest event's cue, if that has one, and the
// position of the draft that it grew from, among those for the event before.
data Draft { cue: Cue?, parent: Size, free_from: Int, merit: Merit }

// Gives the cue for each event of the story, or none for one that's left out.
pub fn best_cues(film: Film, silences: [Span], story: [Event]) -> List<Cue?> {
  proved require are_silences_of(film, silences) and is_in_order(story)
  claim is_arrangement(film, story, result) and is_best(film, story, result)

  var rounds: List<List<Draft>> = [[Draft { cue: none, parent: 0, free_from: 0, merit: Merit() }]]
  for position, event in story {
    // There's a round for each event so far, and each follows from the round before.
    invariant rounds.size == position + 1 and are_linked(film, story, rounds)

    rounds.push(next_drafts(film, silences, event, story[position + 1..], rounds[position]))
  }

  cues = trace_back(film, story, rounds)
  prove every rival: List<Cue?> {
    if is_arrangement(film, story, rival) {
      total_score(story, rival).is_at_most(total_score(story, cues))
    }
  } by {
    cannot_overtake(film, story, rounds, rival, 0, rounds[0][0])
  }

  cues
}

pub spec fn is_in_order(story: [Event]) -> Bool {
  every later in 0..story.size {
    every earlier in 0..later { story[earlier].at <= story[later].at }
  }
}

// Each event has a lawful cue, or none.
pub spec fn is_arrangement(film: Film, story: [Event], cues: [Cue?]) -> Bool {
  cues.size == story.size
    and (every position in 0..story.size {
      if cues[position] is some(cue) { is_candidate(film, story[position], cue) }
    })
    and take_turns(cues)
}

// Each cue ends before any later one starts.
pub spec fn take_turns(cues: [Cue?]) -> Bool {
  every later in 0..cues.size {
    every earlier in 0..later {
      if cues[earlier] is some(first) and cues[later] is some(second) { first.end <= second.start }
    }
  }
}

pub spec fn is_best(film: Film, story: [Event], cues: [Cue?]) -> Bool {
  every rival: List<Cue?> { not beats(film, story, rival, cues) }
}

pub spec fn beats(film: Film, story: [Event], rival: [Cue?], cues: [Cue?]) -> Bool {
  opaque
  is_arrangement(film, story, rival)
    and not total_score(story, rival).is_at_most(total_score(story, cues))
}

fn next_drafts(
  film: Film,
  silences: [Span],
  event: Event,
  later: [Event],
  parents: [Draft],
) -> List<Draft> {
  proved require are_silences_of(film, silences) and merits_rise(parents)
  claim every draft in result { grows_from(film, event, draft, parents) }
  claim miss_nothing(film, event, later, result, parents) and merits_rise(result)
  claim if parents.size > 0 { result.size > 0 }

  // Being free is of no use until a later description could start.
  openings = openings_after(film, event, later)
  var drafts = List<Draft>()
  for parent, before in parents {
    invariant every draft in drafts { grows_from(film, event, draft, parents) }
    invariant drafts.size == parent
      and begin_with_skips(film, event, later, drafts, parents[..parent])

    drafts.push(Draft {
      ..before,
      cue: none,
      parent,
      free_from: openings.first_from(before.free_from),
    })
  }

  cues = possible_cues(film, silences, event)
  for tried, cue in cues {
    invariant every draft in drafts { grows_from(film, event, draft, parents) }
    invariant match_each_cue(drafts, parents, event, cues[..tried])

    parent = parents.find_last_where(before => before.free_from <= cue.start) else continue
    merit = parents[parent].merit.plus(event, cue)
    drafts.push(Draft { cue, parent, free_from: cue.end, merit })
  }

  kept = worth_keeping(drafts)
  proof misses_nothing(film, event, later, parents, cues, drafts, kept)
  kept
}

// When the descriptions after an event's could start: at any time from `earliest` on, and before
// that only at the times that were chosen for them.
type Openings { earliest: Int, early_starts: List<Time> }
  claim @early_starts.is_sorted() and every start in @early_starts { start < @earliest }

fn openings_after(film: Film, event: Event, later: [Event]) -> Openings {
  claim result.earliest == usual_reach(film, event).earliest
  claim every other in later {
    if other.start_at is some(start) and start < result.earliest { result.early_starts.has(start) }
  }

  earliest = usual_reach(film, event).earliest
  early_starts = later.filter_map(other => other.start_at).filter(start => start < earliest)
  Openings { earliest, early_starts: early_starts.sorted() }
}

fn Openings.first_from(self, time: Int) -> Int {
  claim time <= result <= max(time, @earliest)
  claim every start in @early_starts { not (time <= start < result) }

  @early_starts.get(@early_starts.partition_point(start => start < time)) else max(time, @earliest)
}

// A draft that keeps the narrator busy for longer than another has to be better than it. So in the
// result, both the times and the merits rise.
fn worth_keeping(drafts: [Draft]) -> List<Draft> {
  claim every draft in result { drafts.has(draft) }
  claim every draft in drafts { can_match(result, draft.free_from, draft.merit.score()) }
  claim merits_rise(result)

  var kept = List<Draft>()
  sorted = drafts.sorted_by(draft => draft.free_from)
  for position, draft in sorted {
    invariant merits_rise(kept)
    invariant every other in kept { sorted[..position].has(other) }
    invariant every other in sorted[..position] {
      can_match(kept, other.free_from, other.merit.score())
    }

    if kept.last() is some(best) {
      if draft.merit <= best.merit { continue }
      if draft.free_from == best.free_from { _ = kept.pop() }
    }

    kept.push(draft)
  }

  kept
}

// Follows the best of the last drafts back through its parents.
fn trace_back(film: Film, story: [Event], rounds: [List<Draft>]) -> List<Cue?> {
  proved require rounds.size == story.size + 1 and are_linked(film, story, rounds)
  claim is_arrangement(film, story, result)
  claim total_score(story, result) == best_score_in(rounds)

  var cues = List<Cue?>.filled(story.size, none), on_path = rounds[story.size].size - 1
  for position in reverse 0..story.size {
    invariant every later in 0..story.size {
      if cues[later] is some(cue) { rounds[position][on_path].free_from <= cue.start }
    }

    invariant rounds[position][on_path].merit.score()
        .plus(total_score(story[position..], cues[position..]))
      == best_score_in(rounds)

    draft = rounds[position + 1][on_path]
    cues[position] = draft.cue
    on_path = draft.parent
  }

  cues
}
