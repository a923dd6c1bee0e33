// How much time a description lacks, when it's left out.
import ./cues { freeze_allowed, is_on_time, keeps_surprises, reach_of, time_needed }
import ./film { Event, Film, SceneChange, Wording }
import ./scenes { scene_span, stays_in_scene }
import ./silences { Span, are_silences_of, is_quiet }

pub data Shortfall {
  // The wording that's quickest to say, and how long that takes.
  wording: Wording,
  needed: Int,
  // The longest silence that it could use in its scene, with the other descriptions left where they
  // are.
  room: Span?,
  // How far a freeze could stretch that.
  freeze: Int,
  // Whether it would fit if it had the film to itself.
  is_crowded_out: Bool,
  // Whether it would need that, and for the scene changes to go as well.
  is_scene_in_the_way: Bool,
}

pub fn Shortfall.available(self) -> Int { (@room?.length() else 0) + @freeze }

pub fn Shortfall.lacks(self) -> Int { @needed - @available() }

// Whether the event's description could run from `start` to `end`, if it were that long and the
// film had these scene changes.
pub spec fn is_room(
  film: Film,
  changes: [SceneChange],
  event: Event,
  free: Span,
  start: Int,
  end: Int,
) -> Bool {
  is_quiet(film, start, end)
    and stays_in_scene(changes, event.at, start, end)
    and is_on_time(film, event, start)
    and keeps_surprises(film, event, start)
    and free.start <= start
    and end <= free.end
}

pub spec fn is_longest_room(
  film: Film,
  changes: [SceneChange],
  event: Event,
  free: Span,
  found: Span?,
) -> Bool {
  (if found is some(room) { is_room(film, changes, event, free, room.start, room.end) })
    and every start: Int {
      every end: Int {
        if is_room(film, changes, event, free, start, end) {
          found is some(room) and end - start <= room.length()
        }
      }
    }
}

pub spec fn is_shortfall_of(film: Film, event: Event, free: Span, found: Shortfall) -> Bool {
  time_needed(film, event, found.wording) == found.needed
    and (every wording: Wording {
      if time_needed(film, event, wording) is some(needed) { found.needed <= needed }
    })
    and is_longest_room(film, film.scene_changes, event, free, found.room)
    and found.freeze
      == (if found.room is not none and event.may_freeze { film.limits.longest_freeze } else { 0 })
    and found.is_crowded_out == would_fit_alone(film, film.scene_changes, event, found.needed)
    and found.is_scene_in_the_way
      == (not found.is_crowded_out and would_fit_alone(film, [], event, found.needed))
}

pub spec fn would_fit_alone(film: Film, changes: [SceneChange], event: Event, needed: Int) -> Bool {
  any room: Span {
    is_room(film, changes, event, Span { start: 0, end: film.length }, room.start, room.end)
      and room.length() + freeze_allowed(film, event) >= needed
  }
}

// `free` runs from the description before this one to the one after it. The result is none if
// neither wording has been written.
pub fn find_shortfall(film: Film, silences: [Span], event: Event, free: Span) -> Shortfall? {
  proved require are_silences_of(film, silences)
  claim (result is none) == (event.word_count(:long) == 0 and event.word_count(:short) == 0)
  claim if result is some(found) { is_shortfall_of(film, event, free, found) }

  wording = try quickest_wording(film, event)
  needed = try time_needed(film, event, wording)
  room = longest_room(film, film.scene_changes, silences, event, free)
  is_crowded_out = fits_alone(film, film.scene_changes, silences, event, needed)
  Shortfall {
    wording,
    needed,
    room,
    // With no silence at all, there's nowhere to freeze without cutting into a sound.
    freeze: if room is none { 0 } else { freeze_allowed(film, event) },
    is_crowded_out,
    is_scene_in_the_way: not is_crowded_out and fits_alone(film, [], silences, event, needed),
  }
}

fn fits_alone(
  film: Film,
  changes: [SceneChange],
  silences: [Span],
  event: Event,
  needed: Int,
) -> Bool {
  proved require are_silences_of(film, silences)
  claim result == would_fit_alone(film, changes, event, needed)

  room = longest_room(film, changes, silences, event, Span { start: 0, end: film.length })
  room is some(alone) and alone.length() + freeze_allowed(film, event) >= needed
}

// Nothing stops a volunteer from writing a short wording that's longer than the long one.
fn quickest_wording(film: Film, event: Event) -> Wording? {
  match (time_needed(film, event, :long), time_needed(film, event, :short)) {
    (none, none) => none
    (some(_), none) => :long
    (some(long), some(short)) if long < short => :long
    else => :short
  }
}

fn longest_room(
  film: Film,
  changes: [SceneChange],
  silences: [Span],
  event: Event,
  free: Span,
) -> Span? {
  proved require are_silences_of(film, silences)
  claim is_longest_room(film, changes, event, free, result)

  reach = reach_of(film, event)
  scene = scene_span(changes, event.at)
  var longest: Span? = none
  from = max(max(free.start, scene.start), reach.earliest)
  until = min(free.end, scene.end)
  for position, silence in silences {
    invariant every passed in silences[..position] {
      if max(passed.start, from) <= min(min(passed.end, until), reach.latest) {
        longest is some(room) and min(passed.end, until) - max(passed.start, from) <= room.length()
      }
    }

    start = max(silence.start, from)
    end = min(silence.end, until)
    if start > reach.latest or start > end { continue }
    if longest is some(room) and room.length() >= end - start { continue }
    longest = Span { start, end }
  }

  longest
}
