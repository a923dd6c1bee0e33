// Tells a description that a "Start at" has put out of story order from one that's merely crowded
// out. Shortening the others can only help the second.
import ./cues { Cue, freeze_allowed }
import ./film { Event, Film }
import ./plan { Plan }
import ./shortfall { Shortfall, find_shortfall }
import ./silences { Span, find_silences }

// A description that's placed, and would be heard on the wrong side of one that's left out.
pub data Clash { other: Event, start: Int, comes_first: Bool }

// Finds the nearest in the story, for the event at this position.
pub fn find_clash(plan: Plan, position: Size) -> Clash? {
  seen = plan.entries[position].event
  wanted = try start_by_itself(plan.film, seen)
  for entry in reverse plan.entries[..position] {
    cue = entry.cue() else continue
    if cue.start <= wanted { break }
    after = Span { start: soonest_end(plan.film, entry.event, cue), end: plan.film.length }
    if is_held_apart(plan.film, seen, entry.event, after) {
      return Clash { other: entry.event, start: cue.start, comes_first: true }
    }
  }

  for entry in plan.entries[position..] {
    cue = entry.cue() else continue
    if cue.start >= wanted { break }
    if is_held_apart(plan.film, seen, entry.event, Span { start: 0, end: cue.start }) {
      return Clash { other: entry.event, start: cue.start, comes_first: false }
    }
  }

  none
}

// Where it would start in its longest silence, if it had the film to itself. This is none if
// something other than the descriptions keeps it from starting at all.
fn start_by_itself(film: Film, seen: Event) -> Int? {
  alone = try shortfall_within(film, seen, Span { start: 0, end: film.length })
  room = try alone.room

  // Just as a sound begins, there's only room for a freeze.
  is_in_sound = film.sounds.any(sound => sound.start <= room.start < sound.end)
  if is_in_sound and alone.lacks() > 0 { return none }
  seen.start_at else seen.at.clamp(room.start, max(room.start, room.end - alone.needed))
}

// Where this cue would end, if it were cut to one word.
fn soonest_end(film: Film, event: Event, cue: Cue) -> Int {
  cue.start + max(film.pace.time_for(1) - freeze_allowed(film, event), 0)
}

// Whether a chosen start keeps this event from moving to `side`, where story order would have it.
fn is_held_apart(film: Film, seen: Event, other: Event, side: Span) -> Bool {
  if seen.start_at is not none { return true }
  if other.start_at is none { return false }
  found = shortfall_within(film, seen, side) else return false
  found.room is none or (found.is_crowded_out and found.lacks() > 0)
}

fn shortfall_within(film: Film, seen: Event, free: Span) -> Shortfall? {
  find_shortfall(film, find_silences(film), seen, free)
}
