// Why the search's answer is lawful, and the best.
part of search

spec fn grows_from(film: Film, event: Event, draft: Draft, parents: [Draft]) -> Bool {
  draft.parent < parents.size
    and parents[draft.parent].free_from <= draft.free_from
    and draft.merit.score() == parents[draft.parent].merit.score().plus(cue_score(event, draft.cue))
    and if draft.cue is some(cue) {
      is_candidate(film, event, cue)
        and parents[draft.parent].free_from <= cue.start
        and cue.end == draft.free_from
    }
}

// Some draft has at least this score, and leaves the narrator free by this time.
spec fn can_match(drafts: [Draft], free_from: Int, score: Score) -> Bool {
  any draft in drafts {
    draft.free_from <= free_from and score.is_at_most(draft.merit.score())
  }
}

// No later description could start from `from` until just before `to`.
spec fn is_idle(film: Film, event: Event, later: [Event], from: Int, to: Int) -> Bool {
  to <= max(from, usual_reach(film, event).earliest) and every other in later {
    if other.start_at is some(start_at) { not (from <= start_at < to) }
  }
}

// The drafts can match every way of going on from a parent, with or without a cue.
spec fn miss_nothing(
  film: Film,
  event: Event,
  later: [Event],
  drafts: [Draft],
  parents: [Draft],
) -> Bool {
  opaque
  every parent in parents {
    (any draft in drafts {
      is_idle(film, event, later, parent.free_from, draft.free_from)
        and parent.merit.score().is_at_most(draft.merit.score())
    })
      and every cue: Cue {
        if is_candidate(film, event, cue) and parent.free_from <= cue.start {
          can_match(drafts, cue.end, parent.merit.score().plus(cue_score(event, cue)))
        }
      }
  }
}

spec fn merits_rise(drafts: [Draft]) -> Bool {
  every later in 0..drafts.size {
    every earlier in 0..later {
      drafts[earlier].merit.score().is_at_most(drafts[later].merit.score())
    }
  }
}

spec fn are_linked(film: Film, story: [Event], rounds: [List<Draft>]) -> Bool {
  (every draft in rounds[0] { draft.free_from == 0 and draft.merit.score() == Score {} })
    and (every round in 0..rounds.size { rounds[round].size > 0 and merits_rise(rounds[round]) })
    and every round in 1..rounds.size {
      miss_nothing(film, story[round - 1], story[round..], rounds[round], rounds[round - 1])
        and every draft in rounds[round] {
          grows_from(film, story[round - 1], draft, rounds[round - 1])
        }
    }
}

// There's a draft for each parent that leaves the event out.
spec fn begin_with_skips(
  film: Film,
  event: Event,
  later: [Event],
  drafts: [Draft],
  parents: [Draft],
) -> Bool {
  drafts.size >= parents.size and every position, parent in parents {
    drafts[position].merit == parent.merit
      and is_idle(film, event, later, parent.free_from, drafts[position].free_from)
  }
}

spec fn match_each_cue(drafts: [Draft], parents: [Draft], event: Event, cues: [Cue]) -> Bool {
  every cue in cues {
    every parent in parents {
      if parent.free_from <= cue.start {
        can_match(drafts, cue.end, parent.merit.score().plus(cue_score(event, cue)))
      }
    }
  }
}

// What the drafts could match, those that are kept still can.
proof fn misses_nothing(
  film: Film,
  event: Event,
  later: [Event],
  parents: [Draft],
  cues: [Cue],
  drafts: [Draft],
  kept: [Draft],
) {
  require every cue: Cue {
    if is_candidate(film, event, cue) { cues.has(cue) }
  }

  require begin_with_skips(film, event, later, drafts, parents)
  require match_each_cue(drafts, parents, event, cues)
  require every draft in drafts { can_match(kept, draft.free_from, draft.merit.score()) }
  claim miss_nothing(film, event, later, kept, parents)
}

spec fn best_score_in(rounds: [List<Draft>]) -> Score {
  (rounds.last() else []).last()?.merit.score() else Score {}
}

// No draft can beat the last round's best by going on with a rival's cues. Whatever the rival does
// next, some draft in the next round matches it, and can go on as the rival does from there.
proof fn cannot_overtake(
  film: Film,
  story: [Event],
  rounds: [List<Draft>],
  rival: [Cue?],
  position: Int,
  draft: Draft,
) {
  require is_in_order(story) and is_arrangement(film, story, rival)
  require rounds.size == story.size + 1 and are_linked(film, story, rounds)
  require 0 <= position <= story.size and rounds[position].has(draft)
  require every later in position..story.size {
    if rival[later] is some(cue) { draft.free_from <= cue.start }
  }

  claim draft.merit.score()
    .plus(total_score(story[position..], rival[position..]))
    .is_at_most(best_score_in(rounds))
  decreases story.size - position

  if position == story.size { return }
  event = story[position]
  rest = story[position + 1..]
  score = draft.merit.score().plus(cue_score(event, rival[position]))
  prove miss_nothing(film, event, rest, rounds[position + 1], rounds[position])
  if rival[position] is some(cue) {
    prove can_match(rounds[position + 1], cue.end, score)
    if rounds[position + 1].first_where(
      next => next.free_from <= cue.end and score.is_at_most(next.merit.score())
    ) is some(next) {
      cannot_overtake(film, story, rounds, rival, position + 1, next)
    }
  } else if rounds[position + 1].first_where(
    next => is_idle(film, event, rest, draft.free_from, next.free_from)
      and score.is_at_most(next.merit.score())
  ) is some(next) {
    prove every later in position + 1..story.size {
      if rival[later] is some(cue) { next.free_from <= cue.start }
    } by {
      if rival[later] is some(cue) { starts_in_reach(film, event, story[later], cue) }
    }

    cannot_overtake(film, story, rounds, rival, position + 1, next)
  }
}

proof fn starts_in_reach(film: Film, event: Event, later: Event, cue: Cue) {
  require event.at <= later.at and is_candidate(film, later, cue)
  claim usual_reach(film, event).earliest <= cue.start or later.start_at == cue.start
}
