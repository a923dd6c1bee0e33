// Finds the arrangement with the greatest merit, by dynamic programming.
//
// It takes the events in story order. All that matters to the later ones is when the narrator is
// next free, so after each event it keeps only the best draft for each such time.
import ./cues { Cue, is_allowed, possible_cues, reach_of }
import ./film { Event, Film }
import ./merit { Merit }
import ./silences { Span, are_silences_of }

// An arrangement of the events so far. It holds the latest event's cue, if that has one, and the
// position of the draft that it grew from, among those for the event before.
data Draft { cue: Cue?, parent: Size, free_from: Int, merit: Merit }

// Gives the cue for each event of the story, or none for one that's left out.
pub fn best_cues(film: Film, silences: [Span], story: [Event]) -> List<Cue?> {
  proved require are_silences_of(film, silences)
  claim result.size == story.size
  claim every position in 0..story.size {
    if result[position] is some(cue) { is_allowed(film, story[position], cue) }
  }

  claim take_turns(result)

  var rounds: List<List<Draft>> = [[Draft { cue: none, parent: 0, free_from: 0, merit: Merit() }]]
  for position, event in story {
    // There's a round for each event so far, and each draft grew lawfully from one in the round
    // before.
    invariant rounds.size == position + 1 and are_linked(film, story, rounds)

    rounds.push(next_drafts(film, silences, event, rounds[position]))
  }

  trace_back(film, story, rounds)
}

// Each cue ends before any later one starts.
pub spec fn take_turns(cues: [Cue?]) -> Bool {
  every later in 0..cues.size {
    every earlier in 0..later {
      if cues[earlier] is some(first) and cues[later] is some(second) { first.end <= second.start }
    }
  }
}

spec fn grows_from(film: Film, event: Event, draft: Draft, parents: [Draft]) -> Bool {
  draft.parent < parents.size
    and parents[draft.parent].free_from <= draft.free_from
    and if draft.cue is some(cue) {
      is_allowed(film, event, cue)
        and parents[draft.parent].free_from <= cue.start
        and cue.end == draft.free_from
    }
}

spec fn are_linked(film: Film, story: [Event], rounds: [List<Draft>]) -> Bool {
  (every round in 0..rounds.size { rounds[round].size > 0 }) and every round in 1..rounds.size {
    every draft in rounds[round] { grows_from(film, story[round - 1], draft, rounds[round - 1]) }
  }
}

fn next_drafts(film: Film, silences: [Span], event: Event, parents: [Draft]) -> List<Draft> {
  proved require are_silences_of(film, silences)
  claim every draft in result { grows_from(film, event, draft, parents) }
  claim if parents.size > 0 { result.size > 0 }

  // No description from here on can start before this, so being free any sooner is of no use.
  earliest = reach_of(film, event).earliest
  var drafts = List<Draft>()
  for parent, before in parents {
    drafts.push(Draft { ..before, cue: none, parent, free_from: max(before.free_from, earliest) })
  }

  for cue in possible_cues(film, silences, event) {
    parent = parents.find_last_where(before => before.free_from <= cue.start) else continue
    merit = parents[parent].merit.plus(event, cue)
    drafts.push(Draft { cue, parent, free_from: cue.end, merit })
  }

  worth_keeping(drafts)
}

// A draft that keeps the narrator busy for longer than another has to be better than it. So in the
// result, both the times and the merits rise.
fn worth_keeping(drafts: [Draft]) -> List<Draft> {
  claim every draft in result { drafts.has(draft) }
  claim if drafts.size > 0 { result.size > 0 }

  var kept = List<Draft>()
  for draft in drafts.sorted_by(draft => draft.free_from) {
    if kept.last() is some(best) {
      if draft.merit <= best.merit { continue }
      if draft.free_from == best.free_from { _ = kept.pop() }
    }

    kept.push(draft)
  }

  kept
}

// Follows the best of the last drafts back through its parents.
fn trace_back(film: Film, story: [Event], rounds: [List<Draft>]) -> List<Cue?> {
  proved require rounds.size == story.size + 1 and are_linked(film, story, rounds)
  claim result.size == story.size
  claim every position in 0..story.size {
    if result[position] is some(cue) { is_allowed(film, story[position], cue) }
  }

  claim take_turns(result)

  var cues = List<Cue?>.filled(story.size, none), chosen = rounds[story.size].size - 1
  for position in reverse 0..story.size {
    invariant every later in 0..story.size {
      if cues[later] is some(cue) { rounds[position][chosen].free_from <= cue.start }
    }

    draft = rounds[position + 1][chosen]
    cues[position] = draft.cue
    chosen = draft.parent
  }

  cues
}
