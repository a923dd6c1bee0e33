// What makes one arrangement of descriptions better than another.
import ./cues { Cue }
import ./film { Event, Importance }

// One essential event counts for more than any number of useful ones, and so on down.
data Tally { essential: Int = 0, useful: Int = 0, extra: Int = 0 }
Tally is Ordered

// Merits are compared field by field, and the greater is the better. So a freeze is a last resort:
// it's used to save a description, and never just to make room for a long wording.
pub type Merit {
  described: Tally = Tally {},
  // This and `nearness` count down from zero.
  flow: Int = 0,
  in_full: Tally = Tally {},
  nearness: Int = 0,
}

pub Merit is Ordered

pub fn Merit.new() -> Merit { Merit {} }

pub fn Merit.plus(self, event: Event, cue: Cue) -> Merit {
  // Squaring it makes two descriptions that crowd each other share the displacement.
  distance = cue.start - event.at
  Merit {
    described: @described.plus(event.importance),
    flow: @flow - cue.freeze,
    in_full: if cue.wording == :long { @in_full.plus(event.importance) } else { @in_full },
    nearness: @nearness - distance * distance,
  }
}

fn Tally.plus(self, importance: Importance) -> Tally {
  match importance {
    :essential => Tally { ..self, essential: @essential + 1 }
    :useful => Tally { ..self, useful: @useful + 1 }
    :extra => Tally { ..self, extra: @extra + 1 }
  }
}
