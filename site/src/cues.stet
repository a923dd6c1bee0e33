// Where one description may go, leaving aside the others.
import ./film { Event, Film, Wording }
import ./scenes { scene_span, stays_in_scene }
import ./silences { Span, are_silences_of, is_quiet }
import ./timecode { Time }

// Freezes grow by half a second at a time. That's easier to cut, and there are fewer to try.
const freeze_step = 5

// The narrator begins at `start`, and the picture runs on to `end`. It's then held for `freeze`,
// which is usually zero, while they finish.
pub data Cue { wording: Wording, start: Time, end: Time, freeze: Int }

pub fn Cue.length(self) -> Int { @end - @start + @freeze }

// Which picture is held by a freeze that's right at a scene change.
pub type Side = before | after

// It's that of the event's own scene. A change at 0:00 has only one side, so it doesn't count.
pub fn freeze_side(film: Film, event: Event, cue: Cue) -> Side? {
  if cue.freeze == 0 or cue.end == 0 { return none }
  if not film.scene_changes.any(change => change.at == cue.end) { return none }
  if event.at < cue.end { :before } else { :after }
}

// The times at which an event's description may start, including both ends. There may be none.
pub data Reach { earliest: Int, latest: Int }

// The starts that keep a description in this scene, if the picture runs under it for this long.
pub fn Reach.within(self, scene: Span, running: Size = 0) -> Reach {
  Reach { earliest: max(@earliest, scene.start), latest: min(@latest, scene.end - running) }
}

// A description starts at the time that was chosen for it, or else near its event.
pub spec fn is_on_time(film: Film, event: Event, start: Int) -> Bool {
  if event.start_at is some(start_at) { return start == start_at }
  event.at - film.limits.early <= start <= event.at + event.lasts + film.limits.late
}

// What follows a surprise could give it away too: "The bear eats the picnic" mustn't be heard
// before the bear appears. So a surprise holds back every description from its moment on. A blind
// listener meets it by ear, so they also wait for any sound that has begun by then, which a freeze
// could otherwise put off until after them.
pub spec fn keeps_surprises(film: Film, event: Event, start: Int) -> Bool {
  every other in film.events {
    if other.is_surprise and other.at <= event.at {
      other.at <= start and every sound in film.sounds {
        if sound.start <= other.at { sound.end <= start }
      }
    }
  }
}

pub spec fn is_allowed(film: Film, event: Event, cue: Cue) -> Bool {
  is_quiet(film, cue.start, cue.end)
    and stays_in_scene(film.scene_changes, event.at, cue.start, cue.end)
    and is_on_time(film, event, cue.start)
    and keeps_surprises(film, event, cue.start)
    and 0 <= cue.freeze <= freeze_allowed(film, event)
    and time_needed(film, event, cue.wording) == cue.length()
}

// A freeze is a whole number of steps, or else as long as it can be.
pub spec fn is_candidate(film: Film, event: Event, cue: Cue) -> Bool {
  is_allowed(film, event, cue)
    and (cue.freeze % freeze_step == 0
      or cue.freeze == freeze_allowed(film, event)
      or cue.start == cue.end)
}

pub fn freeze_allowed(film: Film, event: Event) -> Int {
  if event.may_freeze { film.limits.longest_freeze } else { 0 }
}

// This is none for a wording that hasn't been written.
pub fn time_needed(film: Film, event: Event, wording: Wording) -> Int? {
  words = event.word_count(wording)
  if words == 0 { return none }
  film.pace.time_for(words)
}

// This takes no account of scenes.
pub fn reach_of(film: Film, event: Event) -> Reach {
  claim never panics
  claim every start: Int {
    (result.earliest <= start <= result.latest)
      == (start >= 0 and is_on_time(film, event, start) and keeps_surprises(film, event, start))
  }

  start_at = event.start_at else return usual_reach(film, event)
  Reach { earliest: max(start_at, held_back_until(film, event)), latest: start_at }
}

// The reach that an event has when no start is chosen for it.
pub fn usual_reach(film: Film, event: Event) -> Reach {
  claim never panics
  claim result.latest == event.at + event.lasts + film.limits.late
  claim every start: Int {
    (result.earliest <= start)
      == (start >= max(event.at - film.limits.early, 0) and keeps_surprises(film, event, start))
  }

  Reach {
    earliest: max(event.at - film.limits.early, held_back_until(film, event)),
    latest: event.until() + film.limits.late,
  }
}

// The first time at which an event's description gives no surprise away.
pub fn held_back_until(film: Film, event: Event) -> Time {
  claim every start: Int {
    (result <= start) == (start >= 0 and keeps_surprises(film, event, start))
  }

  surprise = latest_surprise(film, event.at) else return 0
  var until: Time = surprise
  for sound in film.sounds {
    if sound.start <= surprise { until = max(until, sound.end) }
  }

  until
}

fn latest_surprise(film: Film, until: Time) -> Time? {
  claim if result is some(time) {
    time <= until and any event in film.events { event.is_surprise and event.at == time }
  }

  claim every event in film.events {
    if event.is_surprise and event.at <= until { result is some(time) and event.at <= time }
  }

  var latest: Time? = none
  for event in film.events {
    if event.is_surprise and event.at <= until { latest = max(latest else 0, event.at) }
  }

  latest
}

// The ways to give an event's description: each wording, at each start, with each freeze.
pub fn possible_cues(film: Film, silences: [Span], event: Event) -> List<Cue> {
  proved require are_silences_of(film, silences)
  claim every cue in result { is_candidate(film, event, cue) }
  claim every cue: Cue {
    if is_candidate(film, event, cue) { result.has(cue) }
  }

  reach = reach_of(film, event)
  scene = scene_span(film.scene_changes, event.at)
  var cues = List<Cue>()
  for done, wording in Wording.all {
    invariant every cue: Cue {
      if is_candidate(film, event, cue) and Wording.all[..done].has(cue.wording) { cues.has(cue) }
    }

    needed = time_needed(film, event, wording) else continue
    freezes = freezes_up_to(min(needed, freeze_allowed(film, event)))
    prove every cue: Cue {
      if is_candidate(film, event, cue) and cue.wording == wording { freezes.has(cue.freeze) }
    }

    for freeze in freezes {
      shape = Shape { wording, running: needed - freeze, freeze }
      add_each_start(edit cues, silences, reach.within(scene, shape.running), shape)
    }
  }

  cues
}

// A cue that has yet to be given a start. The picture runs under it for `running`.
data Shape { wording: Wording, running: Size, freeze: Int }

spec fn has_shape(cue: Cue, shape: Shape) -> Bool {
  cue.wording == shape.wording
    and cue.end == cue.start + shape.running
    and cue.freeze == shape.freeze
}

spec fn lies_in(cue: Cue, silences: [Span], reach: Reach) -> Bool {
  reach.earliest <= cue.start <= reach.latest
    and any silence in silences { silence.start <= cue.start and cue.end <= silence.end }
}

fn add_each_start(edit cues: List<Cue>, silences: [Span], reach: Reach, shape: Shape) {
  claim every cue: Cue {
    cues.has(cue)
      == ((old cues).has(cue) or (has_shape(cue, shape) and lies_in(cue, silences, reach)))
  }

  Shape { wording, running, freeze } = shape
  for silence in silences {
    first = max(silence.start, reach.earliest)
    spec before = cues
    for start in first..min(silence.end - running, reach.latest) + 1 {
      invariant every cue: Cue {
        cues.has(cue) == (before.has(cue) or (has_shape(cue, shape) and first <= cue.start < start))
      }

      cues.push(Cue { wording, start, end: start + running, freeze })
    }
  }
}

fn freezes_up_to(longest: Size) -> List<Int> {
  claim every freeze: Int {
    result.has(freeze)
      == (0 <= freeze <= longest and (freeze % freeze_step == 0 or freeze == longest))
  }

  freezes =
    List.filled_by(longest.ceil_div(freeze_step) + 1, steps => min(steps * freeze_step, longest))
  prove every freeze in 0..=longest { freezes[freeze.ceil_div(freeze_step)] >= freeze }
  freezes
}
