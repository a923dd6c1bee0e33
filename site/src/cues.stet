// Where one description may go, leaving aside the others.
import ./film { Event, Film, Wording }
import ./silences { Span, is_quiet }
import ./timecode { Time }

// Freezes grow by half a second at a time. That's easier to cut, and there are fewer to try.
const freeze_step = 5

// The narrator begins at `start`, and the picture runs on to `end`. It's then held for `freeze`,
// which is usually zero, while they finish.
pub data Cue { wording: Wording, start: Time, end: Time, freeze: Int }

pub fn Cue.length(self) -> Int { @end - @start + @freeze }

// The times at which an event's description may start, including both ends.
pub data Reach { earliest: Int, latest: Int }

pub spec fn is_near(film: Film, event: Event, start: Int) -> Bool {
  event.at - film.limits.early <= start <= event.at + film.limits.late
}

// What follows a surprise could give it away too: "The bear eats the picnic" mustn't be heard
// before the bear appears. So a surprise holds back every description from its moment on.
pub spec fn keeps_surprises(film: Film, event: Event, start: Int) -> Bool {
  every other in film.events {
    if other.is_surprise and other.at <= event.at { other.at <= start }
  }
}

pub spec fn is_allowed(film: Film, event: Event, cue: Cue) -> Bool {
  is_quiet(film, cue.start, cue.end)
    and is_near(film, event, cue.start)
    and keeps_surprises(film, event, cue.start)
    and 0 <= cue.freeze <= freeze_allowed(film, event)
    and time_needed(film, event, cue.wording) == cue.length()
}

pub fn freeze_allowed(film: Film, event: Event) -> Int {
  if event.may_freeze { film.limits.longest_freeze } else { 0 }
}

// This is none for a wording that hasn't been written.
pub fn time_needed(film: Film, event: Event, wording: Wording) -> Int? {
  words = event.word_count(wording)
  if words == 0 { return none }
  film.pace.time_for(words)
}

pub fn reach_of(film: Film, event: Event) -> Reach {
  claim every start: Int {
    (result.earliest <= start <= result.latest)
      == (start >= 0 and is_near(film, event, start) and keeps_surprises(film, event, start))
  }

  var earliest = max(event.at - film.limits.early, 0)
  for other in film.events {
    if other.is_surprise and other.at <= event.at { earliest = max(earliest, other.at) }
  }

  Reach { earliest, latest: event.at + film.limits.late }
}

// The ways to give an event's description: each wording, at each start, with each freeze.
pub fn possible_cues(film: Film, silences: [Span], event: Event) -> List<Cue> {
  proved require every silence in silences { is_quiet(film, silence.start, silence.end) }
  claim every cue in result { is_allowed(film, event, cue) }

  reach = reach_of(film, event)
  var cues = List<Cue>()
  for wording in Wording.all {
    needed = time_needed(film, event, wording) else continue
    for freeze in freezes_up_to(min(needed, freeze_allowed(film, event))) {
      running = needed - freeze
      for silence in silences {
        for start in max(silence.start, reach.earliest)..=min(silence.end - running, reach.latest) {
          cues.push(Cue { wording, start, end: start + running, freeze })
        }
      }
    }
  }

  cues
}

fn freezes_up_to(longest: Size) -> List<Int> {
  claim every freeze in result { 0 <= freeze <= longest }

  List.filled_by(longest.ceil_div(freeze_step) + 1, steps => min(steps * freeze_step, longest))
}
