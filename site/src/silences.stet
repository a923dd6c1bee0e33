// The stretches of a film in which a narrator may speak.
import ./film { Film }
import ./timecode { Time }

// It can be empty, as before a line that opens the film. Nothing can be said there unless the
// picture is frozen.
pub data Span { start: Time, end: Time }

pub fn Span.length(self) -> Int { @end - @start }

// Whether this stretch is within the film, and no dialogue or protected sound is heard during it.
// Two sounds that touch are one unbroken sound, so their join isn't quiet.
pub spec fn is_quiet(film: Film, start: Int, end: Int) -> Bool {
  0 <= start <= end <= film.length
    and (every sound in film.sounds { end <= sound.start or sound.end <= start })
    and not (start == end and is_join(film, start))
}

spec fn is_join(film: Film, time: Int) -> Bool {
  (any sound in film.sounds { sound.end == time })
    and any sound in film.sounds { sound.start == time }
}

// Each of these is quiet, and no quiet is overlooked.
pub spec fn are_silences_of(film: Film, silences: [Span]) -> Bool {
  (every silence in silences { is_quiet(film, silence.start, silence.end) }) and every start: Int {
    every end: Int {
      if is_quiet(film, start, end) {
        any silence in silences { silence.start <= start and end <= silence.end }
      }
    }
  }
}

// The sounds may overlap, and be in any order.
pub fn find_silences(film: Film) -> List<Span> {
  claim are_silences_of(film, result)

  var silences = List<Span>(), quiet_from: Time = 0
  sounds = film.sounds.sorted_by(sound => sound.start)
  for position, sound in sounds {
    invariant every passed in 0..position { sounds[passed].end <= quiet_from }
    invariant if position == 0 {
      quiet_from == 0
    } else {
      any passed in 0..position { sounds[passed].end == quiet_from }
    }

    quiet_until = min(sound.start, film.length)
    touches_last = position > 0 and sound.start == quiet_from
    if quiet_from <= quiet_until and not touches_last {
      silences.push(Span { start: quiet_from, end: quiet_until })
    }

    quiet_from = max(quiet_from, sound.end)
  }

  if quiet_from <= film.length { silences.push(Span { start: quiet_from, end: film.length }) }
  silences
}
