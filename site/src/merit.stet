// What makes one arrangement of descriptions better than another.
import ./cues { Cue }
import ./film { Event, Importance }

// The order of preference that README.md gives, as plain sums. Merit is what the search keeps.
pub spec data Score {
  essential: Int = 0,
  useful: Int = 0,
  extra: Int = 0,
  frozen: Int = 0,
  long_essential: Int = 0,
  long_useful: Int = 0,
  long_extra: Int = 0,
  squared_distance: Int = 0,
}

pub spec fn Score.is_at_most(self, other: Score) -> Bool {
  if @essential != other.essential { return @essential < other.essential }
  if @useful != other.useful { return @useful < other.useful }
  if @extra != other.extra { return @extra < other.extra }
  if @frozen != other.frozen { return @frozen > other.frozen }
  if @long_essential != other.long_essential { return @long_essential < other.long_essential }
  if @long_useful != other.long_useful { return @long_useful < other.long_useful }
  if @long_extra != other.long_extra { return @long_extra < other.long_extra }
  @squared_distance >= other.squared_distance
}

pub spec fn Score.plus(self, other: Score) -> Score {
  Score {
    essential: @essential + other.essential,
    useful: @useful + other.useful,
    extra: @extra + other.extra,
    frozen: @frozen + other.frozen,
    long_essential: @long_essential + other.long_essential,
    long_useful: @long_useful + other.long_useful,
    long_extra: @long_extra + other.long_extra,
    squared_distance: @squared_distance + other.squared_distance,
  }
}

pub spec fn cue_score(event: Event, given: Cue?) -> Score {
  opaque
  cue = given else return Score {}
  long = if cue.wording == :long { 1 } else { 0 }
  distance = cue.start - event.at
  score = Score { frozen: cue.freeze, squared_distance: distance * distance }
  match event.importance {
    :essential => Score { ..score, essential: 1, long_essential: long }
    :useful => Score { ..score, useful: 1, long_useful: long }
    :extra => Score { ..score, extra: 1, long_extra: long }
  }
}

// Each event has the cue at its own position.
pub spec fn total_score(story: [Event], cues: [Cue?]) -> Score {
  if story.size == 0 or cues.size == 0 { return Score {} }
  cue_score(story[0], cues[0]).plus(total_score(story[1..], cues[1..]))
}

// One essential event counts for more than any number of useful ones, and so on down.
data Tally { essential: Int = 0, useful: Int = 0, extra: Int = 0 }
Tally is Ordered

// Merits are compared field by field, and the greater is the better. So a freeze is a last resort:
// it's used to save a description, and never just to make room for a long wording.
pub type Merit {
  described: Tally = Tally {},
  // This and `nearness` count down from zero.
  flow: Int = 0,
  in_full: Tally = Tally {},
  nearness: Int = 0,
}

pub Merit is Ordered

pub fn Merit.new() -> Merit { Merit {} }

pub spec fn Merit.score(self) -> Score {
  Score {
    essential: @described.essential,
    useful: @described.useful,
    extra: @described.extra,
    frozen: -@flow,
    long_essential: @in_full.essential,
    long_useful: @in_full.useful,
    long_extra: @in_full.extra,
    squared_distance: -@nearness,
  }
}

pub fn Merit.plus(self, event: Event, cue: Cue) -> Merit {
  claim result.score() == @score().plus(cue_score(event, cue))

  // Squaring it makes two descriptions that crowd each other share the displacement.
  distance = cue.start - event.at
  Merit {
    described: @described.plus(event.importance),
    flow: @flow - cue.freeze,
    in_full: if cue.wording == :long { @in_full.plus(event.importance) } else { @in_full },
    nearness: @nearness - distance * distance,
  }
}

fn Tally.plus(self, importance: Importance) -> Tally {
  match importance {
    :essential => Tally { ..self, essential: @essential + 1 }
    :useful => Tally { ..self, useful: @useful + 1 }
    :extra => Tally { ..self, extra: @extra + 1 }
  }
}
