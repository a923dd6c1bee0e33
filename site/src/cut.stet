// The film once its freezes have been cut in, which is what the narrator works from.
import ./cues { Cue }

// The running time at which the picture first reaches this film time.
pub spec fn reached_at(cues: [Cue], film_time: Int) -> Int {
  film_time + held_before(cues, film_time)
}

// The running time at which the film and its soundtrack go on from there, after any freeze.
pub spec fn played_at(cues: [Cue], film_time: Int) -> Int {
  film_time + held_before(cues, film_time + 1)
}

// The running time at which a cue starts, after the freezes of all those before it.
pub spec fn spoken_at(cues: [Cue], position: Size) -> Int {
  cues[..min(position, cues.size)].sum(cue => cue.freeze) + (cues.get(position)?.start else 0)
}

pub spec fn held_before(cues: [Cue], film_time: Int) -> Int {
  cues.sum(cue => if cue.end < film_time { cue.freeze } else { 0 })
}

pub spec fn are_in_turn(cues: [Cue]) -> Bool {
  (every cue in cues { cue.start <= cue.end and cue.freeze >= 0 }) and every later in 0..cues.size {
    every earlier in 0..later { cues[earlier].end <= cues[later].start }
  }
}

// What comes before a cue or after it in the original does so in the cut film too.
pub proof fn keeps_order(cues: [Cue], position: Size, film_time: Int) {
  require are_in_turn(cues) and position < cues.size

  spec cue = cues[position]
  spec start = spoken_at(cues, position)
  claim if film_time <= cue.start { reached_at(cues, film_time) <= start }
  claim if film_time < cue.start { played_at(cues, film_time) < start }
  claim if film_time >= cue.start { played_at(cues, film_time) >= start }
  claim if film_time >= cue.end {
    played_at(cues, film_time) >= start + cue.end - cue.start + cue.freeze
  }

  holds_no_more(cues, position, film_time)
}

pub proof fn speak_in_turn(cues: [Cue], earlier: Size, later: Size) {
  require are_in_turn(cues) and earlier < later < cues.size

  spec cue = cues[earlier]
  claim spoken_at(cues, earlier) + cue.end - cue.start + cue.freeze <= spoken_at(cues, later)
}

pub proof fn plays_straight_through(cues: [Cue], from: Int, to: Int) {
  claim if from <= to and every cue in cues { not (from < cue.end <= to) } {
    played_at(cues, to) - played_at(cues, from) == to - from
  }
}

proof fn holds_no_more(cues: [Cue], count: Int, film_time: Int) {
  require are_in_turn(cues) and 0 <= count <= cues.size
  claim if every cue in cues[count..] { cue.end >= film_time } {
    held_before(cues, film_time) <= cues[..count].sum(cue => cue.freeze)
  }
}
