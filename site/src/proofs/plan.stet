// What follows for one description, from the whole arrangement's being the best.
part of plan

// If there were room, a cue that froze for as long as it may would fit there, and be better than
// none.
proof fn has_too_little_room(
  film: Film,
  story: [Event],
  cues: [Cue?],
  position: Size,
  free: Span,
  shortfall: Shortfall,
) {
  require is_arrangement(film, story, cues) and is_best(film, story, cues)
  require position < cues.size and cues[position] is none
  require is_free_time(film, cues, position, free)
  require is_shortfall_of(film, story[position], free, shortfall)
  claim shortfall.lacks() > 0

  if shortfall.room is some(room) and shortfall.lacks() <= 0 {
    freeze = min(shortfall.needed, shortfall.freeze)
    cue = Cue {
      wording: shortfall.wording,
      start: room.start,
      end: room.start + shortfall.needed - freeze,
      freeze,
    }

    has_no_better_cue(film, story, cues, position, cue)
  }
}

proof fn has_no_better_cue(film: Film, story: [Event], cues: [Cue?], position: Size, cue: Cue) {
  require is_arrangement(film, story, cues) and is_best(film, story, cues) and position < cues.size
  require is_candidate(film, story[position], cue)
    and is_in_turn(cues, position, cue.start, cue.end)
  claim cue_score(story[position], cue).is_at_most(cue_score(story[position], cues[position]))

  rival = cues.with_item_at(position, some(cue))
  prove not beats(film, story, rival, cues)
  differs_by_one_cue(story, cues, rival, position)
}

proof fn differs_by_one_cue(story: [Event], cues: [Cue?], rival: [Cue?], position: Int) {
  require 0 <= position < story.size and cues.size == story.size and rival.size == story.size
  require every other in 0..story.size { other == position or cues[other] == rival[other] }
  claim total_score(story, cues).plus(cue_score(story[position], rival[position]))
    == total_score(story, rival).plus(cue_score(story[position], cues[position]))

  if position > 0 {
    differs_by_one_cue(story[1..], cues[1..], rival[1..], position - 1)
  }
}
